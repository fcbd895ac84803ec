# Notes

## Open questions
- **Does a gap have a side?** Here it does: two doors that face each other aren't sent to a
  supervisor. So a carrier who mixes up left and right makes a duplicate that nobody is told of.
- **What is "above" on a level lane?** Every lane has a bottom and a top. On a level one, whoever
  maps it chooses which is which.
- **Who may use the service?** The map shows where people live, so nothing is public. Supervisors
  make the accounts.
- **Which language are descriptions in?** English, as in the spec. Names can be in any language.

## Rules that must always hold
1. An old description still finds its original door, whatever has been added, split or renamed since.
2. Walking a lane backward reverses its doors, and swaps left and right, exactly.
3. Directions never use a passage that's marked closed, and nobody reopens a passage over a closure
   that they hadn't seen.
4. My changes mean what they meant on the map that I had, whoever synced before me.
5. Doors that different carriers added in the same gap go to a supervisor, and only a supervisor
   makes them one door.
6. A sync is saved whole or not at all, and sending it again adds nothing.
