# radio_dial
A make-believe old radio, as a Stet package. SPEC.md says what it's for.
