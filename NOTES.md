# Notes

## Open questions
None.

## Rules that must always hold
The exceptions are in README.md, under "Limits".

1. No reader gets scraps of someone else's letter. What it reads is one letter, from the top, or nothing. That holds while the server's output is held up. It doesn't for readers that open together, or while the server is down or suspended, or by a name that's made in the instant that can't be noticed. A stop may cut off a letter that's larger than a pipe.
2. A letter counts as handed over only after all of it has been drained from the pipe.
3. A letter that its reader left unread stays first in line, and is offered again.
4. A letter that was handed over goes out again only if the clerk asked for a reprint, and one request never yields more than one handover, through any restarts.
5. A letter that a crash left uncertain is shown to the clerk, and is neither sent again nor counted until she decides.
6. No letter goes out with a value missing. Its recipient is set aside with a reason, and the rest carry on.
7. Unless the clerk gives `--rows-removed`, no letter is offered while a recorded id is missing from the table.
8. No letter is filled from a row whose cells don't match the header in number, and such a row never affects another recipient.
9. The history has exactly one entry for each handover, even after a crash, and no entry is ever changed, renumbered or lost.
10. With a time limit, a hung reader holds up the next one for no longer than the limit, and a moment more, unless it hangs while splicing to a socket or the server is suspended.
11. A reader that drains its letter within the time limit never loses its turn. Only a stop or a failure can end that turn sooner.
12. No run overwrites what another has recorded, unless another program puts that file in place in the instant before a save replaces it.

## Other rules
- Letters go out in the table's order. Readers that have to wait are served in the order that they came.
- Cells, column names and placeholders are trimmed, and a cell of only spaces is missing. Names are case-sensitive. A row of empty cells is skipped, however many it has.
- A row with no id is set aside. One with too many or too few cells has no id, so it's listed by its line, even if its letter has gone out. That letter's id is then missing from the table, just as if the row had been removed, so rule 7 applies.
- The server won't start if two rows share an id, two columns share a name, the CSV is malformed, the template is empty or names a column that isn't there, or the progress file is damaged.
- A byte-order mark is skipped in the table, but one in the template begins every letter.
- The template and the table are read once, at the start. Editing them later doesn't resend a letter that was handed over, and an uncertain one is still listed if its row is removed.
- A recipient is known between runs by its id, exactly as it's written, and not by its row's position. So rows can be mended, added and sorted.
- Once a letter has been recorded, the mailing keeps its id column, wherever that column moves. It's known by its name, so it can be unnamed only if every other column has a name.
- Without `--time-limit`, a stalled reader keeps its turn, however long it takes. With or without it, the clerk is told after 10 seconds.
- A reader's time starts once the offer has been saved, just before the first byte is written. So a slow disk takes none of it, and the saves are part of rule 10's moment.
- When a reader runs out of time, what it hasn't read is taken back out of its pipe, so it can't wake and print a second copy. If it turns out to have drained the letter by then, the letter is handed over.
- A letter that's drained into a reader's buffer is handed over, whatever the reader then does with it.
- After SIGINT, SIGTERM or SIGHUP, the current reader has 3 seconds to finish. If it doesn't, its letter is uncertain, or stays in line if the time limit ran out first. A reader that hangs while splicing to a socket holds up the stop until it's ended. Under `nohup`, SIGHUP stays ignored.
- A stop or a crash may cut off a letter that's larger than a pipe holds (usually 64 KB). Its reader gets the beginning and then an end of file, and the letter is uncertain.
- Letters go on while the server's output is held up. Its reports and messages wait in memory, in one order for both streams, and it exits once they're written. A kill loses them, and so does a stop if they're still held up 13 seconds later.
- Only the server's user can read the pipe. Its private names are in the folder PIPE.pipes, so the server has to be able to write beside the path. It removes any pipe that it finds in that folder.
- A pipe of that user's that's already at the path is taken over, along with any reader that's waiting on it, if it's empty and has no other name. A pipe that's removed is put back. Anything else at the path is left alone, and stops the server. So does moving or switching the folder that it's in, and then the pipes are left there, as after a crash.
- A pipe that's moved or hard-linked while it's served stops the server with 1, and no further letter is begun. A reader that already has its letter finishes its turn first, and if that ends the mailing, the run ends as usual. A symbolic link to the path does no harm.
- `confirm`, `resend`, `history`, `reprint` and `cancel` need a progress file, and don't read the table. Without one they name it, exit with 2 and make no file. Nor does `serve` make any if it can't read the template or the table, or the pipe has no folder.
- An entry is added to the history when a letter is drained or confirmed, and at no other time. In a progress file from before there was a history, each handed-over letter is a plain entry, in the file's order.
- `history` changes nothing, and works while a server runs. `reprint` and `cancel` exit with 1 then, as `confirm` does.
- `reprint` is all or nothing. It exits with 2 if a letter is uncertain or was never handed over, a number isn't in the history, `--from` is above `--to`, or it's given both ids and numbers, neither, or `--to` alone. A letter that's named twice, or already awaits a reprint, gets one more copy and is counted once.
- A letter that awaits a reprint is filled from the template and the row as they are in the run that serves it. It counts as in line or set aside, and not as handed over. Like any letter, it's in no total while it's being read.
- The report lists such letters after the uncertain ones and the one being read, and before those set aside, in the order of their latest entries.
- A reprint whose reader leaves early or runs out of time is still awaited. One that's interrupted is uncertain, and `cancel` leaves it so. `confirm` then adds its entry, and `resend` makes it await a reprint again.
- A letter that awaits a reprint is still recorded, so it keeps the id column, and rule 7 applies. Without a row it goes on waiting, is in no total, and doesn't cause exit 3.
- `cancel` counts every awaited reprint as handed over again, even one that's set aside or has no row, and adds no entry.
- One server at a time can use a path or a progress file, even by a symbolic link to that file.
- A run saves only while the progress file's path still leads to the lock that it holds, and the file is as that run last loaded or saved it. Otherwise it names the path and exits with 1. A server finds out at its next save, so the next reader gets nothing, and a letter that was being read is uncertain. A progress file that's only removed is put back by that save.
