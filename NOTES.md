# Notes

## Open questions
- The spec doesn't say whether the heir has to be of the player's family. Here the player wins only if so, and loses if a rival gathers every crown.
- The spec doesn't say what happens when a law finds nobody. Here the land goes to the last ruler's nearest blood relative, and failing that to a new house.

## Rules that must always hold
1. Every land passes as its stated law says, through cousin marriages, dead heirs and extinct branches, and always has one living ruler.
2. I can ask why anyone was passed over, today or in any past succession, and the answer is true.
3. Trying someone out as dead shows just what their death would do, and changes nothing.
4. A rival house accepts or refuses a match for reasons of its own, which I can read, and it knows nothing of births and deaths to come.
5. Nobody has two spouses, or marries under age or within their close family.
6. A saved campaign goes on exactly as it would have, and a file that can't be read is never overwritten.
7. The campaign can be won, and it's won just when one of my house holds every crown.
