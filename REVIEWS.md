# Reviews

## 2027-01-06, of 8eb3b78

Tried on the built program: odd tables, templates, ids, paths and time limits; old, cut, removed and linked progress files; closed and full outputs; reprints; and readers that quit, hang or overlap, among random stops and kills. Those random runs lost no letter, repeated none and gave no scraps. Mailings of 500 and 10,000 took 5 and 56 seconds. Two bugs were seen.

Below, `t` and `m.csv` are as in README.md's example, so the first letter is `Dear Ann,\nPlease renew by 1 May.\n`, with the id 101.

### Bug 1. A reader that hangs while sending to a network printer defeats `--time-limit`, and a stop

**Input.** `serve t m.csv letters --time-limit 2`, with 500 rows and 20 KB added to the template. The printer is a TCP listener on loopback that accepts and never reads. The printing script is this, given the printer's port:

    import os, socket, sys
    printer = socket.create_connection(("127.0.0.1", int(sys.argv[1])))
    while True:
        letter = os.open("letters", os.O_RDONLY)
        while os.splice(letter, printer.fileno(), 65536): pass
        os.close(letter)

Once the socket is full and the script hangs, after 200 letters here, run `cat letters`.

A script needn't ask for `splice`. Rust's plain `io::copy(&mut file, &mut tcp_stream)` gave the same result. So did a 33-byte letter, with a socket that was full already.

**Right answer.** Within about 2 seconds the server says that the reader ran out of time, and `cat` gets that letter whole. The ticket and rule 10 say that "a hung reader holds up the next one for no longer than the limit, and a moment more". That is what happens if the script uses `read` and `send`.

**What it did.** `cat` had nothing after 30 seconds. The server printed neither the out-of-time line nor the notice that's due after 10 seconds. It was still there 5 seconds after SIGTERM, where a stop allows 3, and even SIGKILL didn't end it (`ps` shows state D). It moved again only when the hung script was killed, which is what the ticket was to spare the clerk.

### Bug 2. If the pipe is moved or linked while it's served, a reader gets a scrap, and it counts as handed over

**Input.** Start `serve t m.csv letters`, and then `mv letters other`, as a clerk might on finding that her script reads another path. `ln letters other` does the same. A reader then quits partway and reopens at once:

    python3 -c 'import os
    f = os.open("other", os.O_RDONLY); os.read(f, 8); os.close(f)
    print(open("other").read())'

**Right answer.** The second read gets a letter from the top, or nothing, and 101 stays in line (rules 1 and 3). At the start, `serve` refuses a pipe with a second name for this very reason. README.md and NOTES.md give no warning about one that's made later.

**What it did.** The second read got `,\nPlease renew by 1 May.\n`, and `history` showed `1: 101`, in 20 runs of 20 with each of `mv` and `ln`. There was no warning. With `head -c 8 other; cat other`, `cat` got that scrap in 7 runs of 20, and the letter stayed in line.

### Gaps for the owner to decide

Each was tried, and does what README.md says or allows. None is counted as a bug.

1. **Two readers can split a letter, which then counts as handed over.** You settled this for readers that don't take turns, but the time limit's ticket has a second reader open "straight afterward". If the first takes 8 bytes and hangs, a second that opened 2 ms later got only the rest in 10 runs of 10, at 10 ms in 3, and at 30 ms in none. After a crash, any two that open before the restart can split it, such as a hung script and its replacement. Is that still acceptable?
2. **A hung reader can still print an uncertain letter after you resend it.** Stop the server while a reader hangs, see that nothing was printed, `resend` and serve again. When the old reader wakes it gets the whole letter too. Should a stop take the letter back, as the time limit does?
3. **A reader that runs out of time sees an ordinary end of file,** so a script that had read part of the letter prints that part.
4. **Two ditto marks join two rows.** With `2,Bo,"` and then `3,Cy,"`, which is valid CSV, Bo's letter says "renew by 3,Cy,." and Cy is in no total. The exit code is 0. Should a value with a line break get a notice?
5. **A table that's cut short in its last cell, or has its header twice, is served as it is:** "renew by 2 M." and "Dear name,".
6. **Ids that are swapped between runs** gave Ann two letters and Bo none, with no warning.
7. **`status` with a mistyped `--progress`, or a link that leads nowhere,** says that every letter is in line, and lists no uncertain one. `history` refuses a missing file. Should `status` say that it found none?

Two that you've settled are unchanged: `head -n 1` counts as having had the letter, and what another program writes to the path reaches the reader.

## 2027-01-06, of 1cfcfec

The code is as it was for the review above, so its bugs and gaps stand. Two more bugs were seen.

Tried on the built program: folders, links and lock files that change during a run; chains of links; paths that collide; the pipe as the program's own input; other JSON as a progress file; odd line ends and quotes; misused options; a paused server; new readers and second signals during a stop; 1,000 stops as a command starts; and `cp`, `dd`, `tail` and `sed` as readers. It served 300 waiting readers in order, and 150 that ran out of time left no open files behind. With 500,000 entries, a letter took 135 ms, and `status`, `history`, `reprint` and `cancel` each took under a second. Nothing was tried as a second user.

### Bug 3. Switching folders during a run overwrites another mailing's progress

**Input.** Two mailings have a folder each, and a link names the current one. February's has sent one letter. The clerk points the link at it while January's is still being served. `t` is README.md's template.

    mkdir jan feb
    printf 'account,name,due\n101,Ann,1 May\n102,Bo,2 May\n103,Cy,3 May\n' > jan/m.csv
    printf 'account,name,due\n104,Di,4 June\n101,Ann,1 June\n102,Bo,2 June\n103,Cy,3 June\n' > feb/m.csv
    next-letter serve t feb/m.csv letters & sleep 1; cat letters; kill $!; wait

    ln -s jan current
    next-letter serve t current/m.csv letters & sleep 1; cat letters
    ln -sfn feb current
    next-letter history feb/m.csv    # 1: 104
    cat letters; cat letters; wait
    next-letter history feb/m.csv

It needs no link. If `current` is January's own folder, `mv current jan; mv feb current` does the same. So does repointing a link that was given as `--progress`.

**Right answer.** February's history is still `1: 104`, since "no entry is ever changed, renumbered or lost" (rule 9). January's letters are recorded in January's file, or else the server stops with an error, as it does if the folder is only renamed.

**What it did.** The server exited with 0 and gave no warning. February's history had become `1: 101`, `2: 102`, `3: 103`, and Di's entry was gone. On serving each mailing again:

- February's sent Di a second letter, and said "4 handed over, 0 in line". Ann, Bo and Cy never got theirs.
- January's sent Bo and Cy second letters, though no reprint was asked for (rule 4).

### Bug 4. While the server's terminal is paused, readers that come a second apart split a letter

**Input.** Run `serve t jan/m.csv letters --time-limit 2` in a terminal, with a new progress file, and press Ctrl-S there, as one might to read the report. In another terminal:

    cat letters                                          # 101's, whole
    bash -c 'exec < letters; head -c 8; exec sleep 20' &  # takes a part, and hangs
    sleep 1; cat letters

Then press Ctrl-Q in the first.

**Right answer.** The hung reader runs out of time, and the last `cat` gets 102's letter from the top (rules 1 and 3). That happened in 10 runs of 10 without Ctrl-S. README.md allows a split only for readers that open "within about 20 ms" or "while the server is down". These were a second apart, and the server was running.

**What it did.** In 10 runs of 10, `cat` got the letter without its first 8 bytes, and `history` showed `2: 102`. So nobody had the whole letter, and it counts as handed over. Suspending the server, as Ctrl-Z does, and resuming it gave the same split for readers 2 seconds apart. This is gap 1's harm, but for as long as the pause lasts.

### More gaps for the owner to decide

Each was tried. None is counted as a bug.

8. **`--id` is easily taken for a letter's id, and `cancel` and `reprint` ignore it.** `cancel m.csv --id 102` took back all three awaited reprints, and `reprint m.csv --id 101 102` put back only 102. Just the count shows it. Should they refuse the option?
9. **Removing m.csv.progress.lock during a run loses a request.** It stays after every run, so it can look stale. `reprint m.csv 101` then said "1 put back in line", and the server's next save undid that without a word. Should README.md say to leave that file alone?
10. **A stop can cut off a letter that's larger than a pipe.** A stalled reader of a 200 KB letter got 64 KB and an ordinary end of file, which a script would print. The letter is uncertain, as NOTES.md says. Should README.md warn of it?
11. **A second Ctrl-C ends the 3 seconds at once, as a crash would.** The letter is uncertain, and the pipe stays at the path with no server behind it. Should NOTES.md say so?
12. **A name that's only a zero-width space counts as a value,** so the letter looks like "Dear ,". A no-break space is set aside. Should both be?
