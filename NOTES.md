# Notes

## Open questions
- **What does the volume limit measure?** Here it's the peak sample, as a percentage of full scale. How loud that is in the room depends on the amplifier and the speaker, so staff have to set it by ear.
- **Should tuning help hold on to a station once the needle is nearer to another?** SPEC.md says "only toward the nearest", so it lets go. A hand that shakes across the midpoint of two close stations gets little help with either.

## Rules that must always hold
1. When I come back to a station, it's at exactly the sample that it would have reached if I'd never left.
2. Tuning help only pulls me toward the nearest station that's on the air, and never past it.
3. The sound is never louder than the staff's limit, from the first sample after they set it.
4. A station is on the air exactly when its schedule says so, and plays what the staff chose.
5. Stations that are far from the needle can't be heard, and don't slow the radio down.
6. The sound doesn't depend on the size of the blocks that my player asks for, and making a block never allocates memory.
