# Notes

## Open questions
- **What if a reader stalls for good?** It keeps its turn, and the clerk is told after 10 seconds. A pipe can't report an error to its reader, so cutting one off would give it half a letter and a clean end of file, and it would print that.
- **What if two readers don't take turns?** One that comes while another is reading waits for a pipe of its own. But two that open the path within one look by the server (up to 20 ms) are on the same pipe, and may split one letter between them. The spec says that readers take turns, so this is left.
- **What makes a recipient the same one in the next run?** An id in the table, and not the row's position, so that the clerk can mend, add and sort rows between runs.

## Rules that must always hold
1. No reader gets scraps of someone else's letter. What it reads is one letter, from the top.
2. A letter counts as handed over only after all of it has been drained from the pipe.
3. A letter that its reader left unread stays first in line, and is offered again.
4. A letter that was handed over is never offered again, in this run or a later one.
5. A letter that a crash left uncertain is shown to the clerk, and is neither sent again nor counted until she decides.
6. No letter goes out with a value missing. Its recipient is set aside with a reason, and the rest carry on.
