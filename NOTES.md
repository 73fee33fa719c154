# Notes

## Open questions about the spec
1. **What is the margin's formula?** SPEC.md names its parts only. It's taken to be the distance
   that the robot covers while it stops, rounded up, plus the reach allowance, or the floor if that
   is more. No term stands for a person's walking speed. A site that needs one has to add it to the
   speeds that it enters.
2. **Whose top speed sets a gap?** "That zone" is read as the outer one of the pair, which is the
   one that a person is crossing. So the stop zone has no speed.
3. **Who configures the floor?** SPEC.md doesn't list it with what is entered for each cell, and a
   floor that an edit could lower would protect nothing. So it's one setting for the whole site.
4. **What if the floor is raised above a gap that was accepted earlier?** The safer choice was made:
   that cell's controller is refused its zones until an engineer has saved a layout that holds.

## Rules that must always hold
1. Every box of an inner zone lies inside one box of the zone around it, with at least the margin on
   every side.
2. A margin is never less than the robot needs to stop and reach, and never less than the floor.
3. An edit is saved whole or not at all. A refusal names each box that falls short, and by how much.
4. A controller only receives zones that passed those checks, and only its own cell's.
5. A cell's revision numbers only go up, and nobody's edit overwrites one that they haven't seen.
6. Every accepted revision is kept as it was, with the engineer who made it.
7. Only a signed-in engineer changes a cell. A controller's key changes nothing.
