# Notes

## Open questions
None.

## Rules that must always hold
1. No reader gets scraps of someone else's letter. What it reads is one letter, from the top.
2. A letter counts as handed over only after all of it has been drained from the pipe.
3. A letter that its reader left unread stays first in line, and is offered again.
4. A letter that was handed over is never offered again, in this run or a later one.
5. A letter that a crash left uncertain is shown to the clerk, and is neither sent again nor counted until she decides.
6. No letter goes out with a value missing. Its recipient is set aside with a reason, and the rest carry on.
7. Unless the clerk gives `--rows-removed`, no letter is offered while a recorded id is missing from the table.
8. No letter is filled from a row whose cells don't match the header in number, and such a row never affects another recipient.

## Other rules
- Letters go out in the table's order. Readers that have to wait are served in the order that they came.
- Cells, column names and placeholders are trimmed, and a cell of only spaces is missing. Names are case-sensitive. A row of empty cells is skipped, however many it has.
- A row with no id is set aside. One with too many or too few cells has no id, so it's listed by its line, even if its letter has gone out. That letter's id is then missing from the table, just as if the row had been removed, so rule 7 applies.
- The server won't start if two rows share an id, two columns share a name, the CSV is malformed, the template is empty or names a column that isn't there, or the progress file is damaged.
- A byte-order mark is skipped in the table, but one in the template begins every letter.
- The template and the table are read once, at the start. Editing them later doesn't resend a letter that was handed over, and an uncertain one is still listed if its row is removed.
- A recipient is known between runs by its id, exactly as it's written, and not by its row's position. So rows can be mended, added and sorted.
- Once a letter has been recorded, the mailing keeps its id column, wherever that column moves. It's known by its name, so it can be unnamed only if every other column has a name.
- A stalled reader keeps its turn, however long it takes. The clerk is told after 10 seconds.
- A letter that's drained into a reader's buffer is handed over, whatever the reader then does with it.
- After SIGINT, SIGTERM or SIGHUP, the current reader has 3 seconds to finish. If it doesn't, its letter is uncertain. Under `nohup`, SIGHUP stays ignored.
- A stop or a crash may cut off a letter that's larger than a pipe holds (usually 64 KB). Its reader gets the beginning and then an end of file, and the letter is uncertain.
- Only the server's user can read the pipe. Its private names are in the folder PIPE.pipes, so the server has to be able to write beside the path. It removes any pipe that it finds in that folder.
- A pipe of that user's that's already at the path is taken over, along with any reader that's waiting on it, if it's empty and has no other name. A pipe that's removed is put back. Anything else at the path is left alone, and stops the server.
- `confirm` and `resend` need a progress file. Without one they name it, exit with 2 and make no file. Nor does `serve` make any if it can't read the template or the table, or the pipe has no folder.
- One server at a time can use a path or a progress file, even by a symbolic link to that file.
