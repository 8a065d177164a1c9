# Notes

## Open questions
None.

## Rules that must always hold
The exceptions are in README.md, under "Limits".

1. No reader gets scraps of someone else's letter. What it reads is one letter, from the top, or nothing. That holds while the server's output is held up.
2. A letter counts as handed over only after all of it has been drained from the pipe.
3. A letter that its reader left unread stays first in line, and is offered again.
4. A letter that was handed over goes out again only if the clerk asked for a reprint, and one request never yields more than one handover, through any restarts.
5. A letter that a crash left uncertain is shown to the clerk, and is neither sent again nor counted until she decides.
6. No letter goes out with a value missing. Its recipient is set aside with a reason, and the rest carry on.
7. Unless the clerk gives `--rows-removed`, no letter is offered while a recorded id is missing from the table.
8. No letter is filled from a row whose cells don't match the header in number, and such a row never affects another recipient.
9. The history has exactly one entry for each handover, even after a crash, and no entry is ever changed, renumbered or lost.
10. With a time limit, a hung reader holds up the next one for no longer than the limit, and a moment more.
11. A reader that drains its letter within the time limit never loses its turn. Only a stop or a failure can end that turn sooner.
12. No run overwrites what another has recorded, unless another program puts that file in place in the instant before a save replaces it.

## Other rules
**Inputs**
- Cells, column names and placeholders are trimmed, and a cell of only spaces is missing. Names and ids are otherwise compared exactly. A row of empty cells is skipped, however many it has.
- A byte-order mark is skipped in the table, but one in the template begins every letter.
- The server won't start if two rows share an id, two columns share a name, the CSV is malformed, or the template is empty or names a column that isn't there.
- The template and the table are read once, at the start. Between runs, rows can be mended, added and sorted.
- The saved id column is found by its name, wherever it moves. So it can be unnamed only if every other column has a name.
- A row with too many or too few cells is listed as set aside even if its letter has gone out. That letter's id is then missing from the table, so rule 7 applies.
- `--rows-removed` keeps the missing rows' records. Such a letter is still listed if it's uncertain or awaits a reprint, but that reprint is in no total, and doesn't cause exit 3.
- `--rows-removed` and `--time-limit` last for one run, and the other commands accept and ignore them.

**Turns and stops**
- A reader's time starts once its offer has been saved, so neither waiting in line nor a slow disk takes any of it, and the saves are part of rule 10's moment. Taking part of the letter doesn't extend it. A letter that turns out to be drained as its time runs out is handed over.
- With or without a time limit, the clerk is told of a stalled reader after 10 seconds.
- SIGINT, SIGTERM and SIGHUP each stop the server, though under `nohup` SIGHUP stays ignored. If the time limit runs out within a stop's 3 seconds, the letter stays in line.
- Letters go on while the server's output is held up. Its reports (on standard output) and messages (on standard error) wait in one order, and it exits once they're written.

**The pipe and the progress file**
- Only the server's user can read the pipe. The server has to be able to make the folder PIPE.pipes beside it, and removes any pipe that it finds there.
- A pipe of that user's that's already at the path is taken over, along with any waiting reader, if it's empty and has no other name. Anything else at the path is left alone, and stops the server. So does moving or switching the folder that it's in, and then the pipes are left there, as after a crash.
- A pipe that's only removed is put back, and so is a progress file, by the next save. Between runs, the lock file doesn't matter.
- If the pipe is moved or hard-linked, a reader that already has its letter finishes its turn. If that ends the mailing, the run ends as usual.
- While a server runs, `status`, `show` and `history` work. Any other command on its progress file exits with 1, even by a symbolic link to that file.
- `confirm`, `resend`, `history`, `reprint` and `cancel` don't read the table. Without a progress file they name it, exit with 2 and make no file.

**Reprints and the report**
- A reprint is awaited until it's handed over, canceled or left uncertain. `cancel` takes it back even if it's set aside or has no row, but leaves an uncertain one, which `resend` makes awaited again.
- A `reprint` that's refused exits with 2. That includes one with `--from` above `--to`, `--to` alone, both ids and numbers, or neither. Its count is of the letters that weren't already in line.
- The report lists uncertain letters, then the one being read, then awaited reprints in the order of their latest entries, and then those set aside. An awaited reprint counts as in line or set aside, and not as handed over. A letter that's being read is in no total.
