# Reviews

## 2027-01-07, of cdc9590

One bug, which is rare: it takes three switches of a release during one survey. None was found in a campaign that holds still.

### Bug: a campaign that's exposed at every moment can be called CLEAR while a link inside it is switched

Two releases lie inside the campaign, and the link `current` chooses one. Each release has a public copy of its own secret answer.

    mkdir -p tmp/g/r{1,2}/{public,private/9}; cd tmp/g
    echo otter | tee r1/private/9/answer > r1/public/teaser
    echo heron | tee r2/private/9/answer > r2/public/teaser
    echo '2027-01-09 private/9' > reveals.txt
    ln -s r1 current; ln -s current/public current/private .
    timeout 20 python3 -c 'import os
    while True:
      for r in "r2", "r1": os.symlink(r, "next"); os.rename("next", "current")' &
    for i in $(seq 2000); do ../main . --on 2027-01-07 | tail -1; done | cut -d' ' -f1 | sort | uniq -c

- **The right answer** is never CLEAR. Either release alone is EXPOSED, and the switch is atomic. NOTES.md rules it out by rule 1, and by "If anything reachable changes during a survey, the campaign isn't clear".
- **The program** said CLEAR in 8 of 2,000 runs. In a second try, 14 of 2,000 exited with 0.
- **It doesn't take a tight loop.** I made `public` a real folder with 20,000 empty files and the link `public/today/teaser -> ../../current/teaser`, with each release's copy at its top. A survey then takes 0.14 s. With three switches at random moments in it, 6 of 250 runs exited with 0. With one switch or two, none of 250 did.

### For the owner to decide

I tried each of these, and don't count them as bugs. Unless it says otherwise, the schedule has `2027-01-09 private/9` and the date is 2027-01-07.

These give CLEAR where you may not want it:
1. **A past line dates every day that's added beneath it.** With `2027-01-01 private` in the schedule, a forgotten private/10 and `public/x -> ../private/10` are CLEAR. So they are with `2027-01-06 private/latest`, if that link has since been moved on to day 10.
2. **Days that aren't in `private` get no check for a date, and no warning, unless `--private` is given.** With the days in `days/`, a forgotten days/10 and a public link to it are CLEAR.
3. **An approval's date is lost if it's in the wrong place.** If approved.txt is `DIGEST teaser` with no line break at its end, appending `2027-01-09 DIGEST teaser` doesn't put the approval off: a public copy of day 9's answer is CLEAR on the 7th. So it is with `DIGEST 2027-01-09 teaser`. The only sign is the odd note under "Approved". NOTES.md guards against lines run together only in the schedule.
4. **Writing into an approved placeholder can publish it.** The schedule has `2027-02-01 private/winner.txt`, that name and public/w both link to an approved empty store/w, and it's CLEAR. After `echo ticket41 > private/winner.txt`, public/w shows the winner, and only the next survey says so. A hard link to an approved placeholder is the same.

These refuse or alarm where you may not want it:

5. **`--show-early private/9` doesn't reveal what another line holds** (the open question in NOTES.md). With `public/a -> ../private/9`, it's EXPOSED if day 10 has `yesterday -> ../9`, or if private/9/answer has its own line with the same date. The ticket says "Nothing in it is secret".
6. **Two rules in NOTES.md clash.** A folder that's shown early "may be missing, even if its name has a date in it". But if `2027-01-06 private/for 2027-01-20 launch` is missing, the schedule is refused as two lines run together, even when that folder is the one shown early.
7. **A reported path may not open.** For a route through 44 links, `cat` of the path that's given fails with "Too many levels of symbolic links". With two years of days that each link to the day before, and a public link to each past day, the report was 41 MB.

### What else was tried

- 6,000 random campaigns from a new generator, with wandering, looping and absolute links, against what the kernel reaches. The exposures and their shortest paths all matched, `--show-early` always gave the report of an edited schedule, and no new file in a secret folder of a clear campaign became public.
- Odd folder names (not UTF-8, tabs, backslashes, direction marks, NUL), odd dates and options, a campaign inside its own public folder, a link to the campaign's top, 40 and 42 links in a row, a pipe, a full output disk, too few open files, and the report piped in as the schedule or the approvals.
- A schedule cut short at each byte, and a copy that's moved or a schedule that's rewritten during a survey. None gave CLEAR. A copy that's truncated and rewritten over and over did give CLEAR in a tiny campaign, but never in 200 longer surveys, so I take it that the file was really empty for those runs.
- Size: 500,000 files took 4.4 s and 326 MB. 100,000 links, 100,000 lines with an approval each, 60,000 hard links and eleven 1 GiB files each took under 8 s. 50,000 loops of links took 80 s, which no real campaign would have.
- Not tried: mounts and other users' files, which this review may not make, and locked folders, which test/locked.py covers.

To check README.md, I planted four slips in a scratch copy: ignoring `--reveals`, reading only the start of the approvals, cutting the name after "Showing", and printing CLEAR for INCOMPLETE. `stet prove` passed with all of them, so those jobs are only tested.

## 2027-01-07, of f3bae7c

A second review of the same code, which looked where the first didn't. It found two small bugs. Neither calls a campaign clear that's exposed today. The bug above is still open.

### Bug: a link to art that will replace a secret placeholder is CLEAR, though README.md says that it can't be

    mkdir -p tmp/h/{public,private/9}; cd tmp/h
    echo '2027-01-09 private/9' > reveals.txt
    touch private/9/art
    ln -s ../private/9/art/big.png public/a
    ../main . --on 2027-01-07

- **The right answer,** by README.md, is INCOMPLETE, with public/a at risk. It lists this as proved of a clear campaign: "No public link goes by way of a name in a secret folder to an approved file, or to nowhere". This link goes by way of private/9/art, and leads nowhere.
- **The program** says CLEAR. If the placeholder then becomes a folder with big.png in it, public/a shows that file. Without the placeholder, the same link is at risk.
- **The documents disagree.** The ticket and NOTES.md ask for a line only if the way has a *link* in a secret folder, and the program does as they say. README.md said that too until f3bae7c. So the owner may want just the sentence corrected.

### Bug: an exposure isn't named if the campaign's path has a link and a doubled slash

The campaign is reached by the link `live`, and a script joins paths to a root that ends in a slash.

    mkdir -p tmp/k/r1/{public,private/9}; cd tmp/k; root=$PWD/
    echo '2027-01-09 private/9' > r1/reveals.txt
    echo heron > r1/private/9/answer
    ln -s r1 live
    ln -s "$root/live/private/9" r1/public/a
    ../main "$root/live" --on 2027-01-07

- **The right answer** is EXPOSED, by public/a/answer, with exit 1. NOTES.md says that an absolute link is inside the campaign if it begins "with the path on the command line", and this one does, byte for byte. With `root=$PWD`, that's the answer.
- **The program** says INCOMPLETE, with exit 3, and `public/a: it leads outside the campaign folder, to …/live/private/9`. So it is with `/./` in place of `//`. A harmless link that's spelled this way keeps a clear campaign INCOMPLETE.

### For the owner to decide

8. **A write through a memory map isn't noticed.** public/a held `otter`, written by a process that kept it mapped. During a survey of about a second, that process changed it to a secret's `heron`, flushed it and closed it. All 5 runs said CLEAR, and each next survey said EXPOSED. NOTES.md says that "if anything reachable changes during a survey, the campaign isn't clear". I don't count it, since the campaign was clear when the survey began. An ordinary write is noticed, even if the file's time is put back.
9. **One place can be counted twice under "Not read".** A missing folder that has two still-secret lines is listed twice, as "2 places not read". So is a file that's cut short while it's read, once as busy and once as changed. The verdict is right.

### What else was tried

- 6,000 random campaigns that are dense in placeholders, chains of links and files with lines of their own. The dates of exposures and of "leads to a file" lines matched what the kernel reaches, and the last line matched the lists and the exit code. Shuffling or respelling the schedule kept the last line, and an approval that matches nothing kept the whole report. Doubling the schedule showed only item 9. A clear campaign stayed clear on later dates, and with a folder shown early.
- In the clear ones, I put a new file, and then a new folder, in place of each name in each secret folder. No file became public. A folder did in 43 cases where it replaced a file, as in the first bug, and in 3 where it replaced a secret link that the public link turns back from by `..`, which no real campaign would have.
- 300 campaigns with names of random bytes, up to 255 long, including the code points that Stet uses for bytes that aren't UTF-8. Each reported public path gave back its exact bytes.
- Empty, joined, absolute and dotted values for the options, file times from far in the past and future, and a sparse file of 8 EiB.
- Signals during the reading, a stop of 35 s, closed standard streams, a slow reader on a non-blocking pipe, and a schedule that stalls for 40 s in a pipe. A locked file, and files that are removed or swapped for a pipe during a survey. None gave a false CLEAR or a cut report. A file whose holder won't give up its lease stalls the survey for the kernel's 45 s.
- Size: 100,000 each of copies, broken links, links that lead out, pipes, missing days, repeated lines and approved placeholders, and 365 folders that all link to each other. Each took under 6 s. 900 nested folders, each with an absolute link, took 20 s.
- Not tried: mounts and other users' files, which this review may not make.
