# prize-survey

Finds every route from a promotion's public folder to material that's still supposed to be secret, whether by a symbolic link, a hard link or a byte-identical copy. It runs on Linux, and only reads.

Build it with `stet build`, which writes tmp/main.

    tmp/main CAMPAIGN --on DATE [--public FOLDER] [--private FOLDER] [--reveals FILE] [--approved FILE] [--show-early FOLDER]

The public folder is CAMPAIGN/public, and CAMPAIGN/reveals.txt lists the private ones. Each of its lines has a reveal date and then a path from the campaign folder. A line that begins with # is a comment. Each name in CAMPAIGN/private, or in the folder that `--private` gives, needs a date from some line.

## Try it

    mkdir -p tmp/game/public tmp/game/private/8 tmp/game/private/9
    printf '2027-01-08 private/8\n2027-01-09 private/9\n' > tmp/game/reveals.txt
    echo otter > tmp/game/private/8/answer
    echo heron > tmp/game/private/9/answer
    cp tmp/game/private/8/answer tmp/game/public/teaser
    ln -s ../private/9 tmp/game/public/art
    ln -s art tmp/game/public/old-art
    tmp/main tmp/game --on 2027-01-07

This prints each exposed file's shortest public path, below the secret that it gives away:

    private/8/answer is secret until 2027-01-08
      copy: public/teaser

    private/9/answer is secret until 2027-01-09
      same file: public/art/answer (through the link public/art)

    Other routes:
      public/old-art also leads to public/art

    EXPOSED on 2027-01-07: 2 early exposures

"Other routes" have to be closed too. Next, "At risk" lists what isn't exposed yet but could get out: a name in the private folder that has no date, a public link to art that isn't saved yet or to an empty secret folder, a public link that leads nowhere by way of a secret link, and a broken secret link through which art would be saved in public.

    At risk:
      private/10: it has no reveal date
      private/9/art.png: it leads to a name that would be public
      public/a: it leads into a folder that's secret until 2027-01-09

Then "Not read" lists whatever couldn't be examined, such as a locked folder or a link that leaves the campaign.

| Exit code | Meaning |
|-|-|
| 0 | CLEAR: all that's reachable was examined, and nothing is exposed or at risk |
| 1 | EXPOSED |
| 2 | No survey was made, or its report was lost: a wrong option, a bad schedule or approvals, no line for the folder to show early, no such campaign, a new release during the survey |
| 3 | INCOMPLETE: no exposure was found, but something is at risk or wasn't read |

Half a million small files take 5 to 8 seconds and about 360 MB. A file is read only if one on the other side has its size, or if something is approved and the file is both public and secret, or is linked to by way of a secret folder.

## Approve what's harmless to share

CAMPAIGN/approved.txt, or the file that `--approved` gives, lists contents that aren't a leak, such as a logo. Each line has an optional date from which it applies, a SHA-256 digest and a note. If a digest has several lines, the latest date counts. To go on from above:

    rm tmp/game/public/art tmp/game/public/old-art
    (cd tmp/game && sha256sum public/teaser >> approved.txt)
    tmp/main tmp/game --on 2027-01-07

The report ends with each approval that spared a file:

    Approved:
      public/teaser: 1 public file, 1 secret file

    CLEAR on 2027-01-07: nothing secret can be reached (1 public file approved)

If one byte of the file changes, it's reported again. Approved material often holds the place of real art, so a public link to it by way of a secret folder is at risk, and so is a link to a secret folder that holds nothing else. If the schedule names an approved file by itself, such as private/winner.txt, a public link to it is at risk until that line's date.

## Try bringing a day forward

`--show-early FOLDER` counts one folder as revealed for this run, and leaves the schedule as it is. Spell FOLDER as its line does. To go on from above:

    ln -s ../private/9 tmp/game/public/art
    tmp/main tmp/game --on 2027-01-07 --show-early private/9

The report always begins by saying so:

    Showing private/9 early

    Approved:
      public/teaser: 1 public file, 1 secret file

    CLEAR on 2027-01-07: nothing secret can be reached (1 public file approved)

A file in that folder stays secret if another line holds it too, as when a later day links to it. Approvals still go by the date that you gave.

## How far to trust it

The program reads the schedule and the approvals, scans the disk into a graph of folders and files, and then judges that graph. A separate audit looks for names in the private folder that have no date.

### Proved

- **The schedule.** If it's accepted, each line that isn't blank or a comment became a reveal with that line's date and folder, and there's no other reveal. A line counts exactly when its date is after the chosen one, and it doesn't spell the folder that's shown early, apart from slashes at the end.
- **The approvals.** If they're accepted, each line that isn't blank or a comment became an approval with that line's date and digest, and there's no other. A digest is approved exactly when it's listed, and none of its lines has a date after the chosen one. The proof stops at the notes and their order.
- **The scan.** Each folder in the graph was listed, or is marked as unread. Each name in a listing leads to the file or folder that was found for it, or is marked as unread, or is a broken link that's kept with the name that it lacks, or is a link that's kept as leading nowhere. A lookup that fails along a link's path is never taken for a broken link. The proof stops at where a link leads, at which folder and name each starting path and date is given, at each file's size, and at whether the right folder was opened.
- **The reading.** No public file and secret of the same size are left out of it. A reading gives a digest only if the file is the one that was scanned, and reading it didn't fail. Reading more files for the approvals adds only digests, so it adds no place not read. The proof stops at filing each digest under the right file.
- **Routes, in any graph.** Everything that some route leads to is found. The route that's chosen is a real one, and none from the public folder is shorter.
- **Dates.** A secret's date is that of a private folder that holds it, and no folder that holds it has a later one.
- **Exposures.** A public file is paired with a secret exactly when they're the same file, or were both read and have the same digest. The pair is counted as approved if the public file was read and its digest is approved, and is an exposure otherwise. The proof stops at which note it's counted under, and at whether a file that needs no comparing is read to see if it's approved.
- **Other routes.** Each can be reached and leads on to an exposure. Removing any one name from each of them, and from each exposure's shortest path, leaves no route in the graph to those exposures. The proof stops at the report, which has to pass in every exposure and print every path.
- **Names with no date.** If the audit finds nothing, the private folder has a date or was listed, and so has each name in a folder that it listed. Only the default folder may be missing. The proof stops at which names a line or a link leads to and passes through.
- **Links made before the art.** In a clear campaign's graph, the public reaches nothing secret but approved files, not even an empty folder, and no broken link whose first missing name would lie in a secret folder. No public link leads to a file that was found to be approved by way of a name in a secret folder, or leads nowhere by way of a link in one. No public name for a file that was found to be approved is, or links to, a name that has a still-secret line of its own. No broken secret link lacks a name in a public folder, or the name that a broken public link lacks. The proof stops at which name is missing, at which names are on a link's way, at which name a line gives, and at whether the public folder is itself a broken link.
- **The verdict.** It's EXPOSED exactly when there's an exposure. Otherwise it's CLEAR exactly when nothing public or secret is marked as unread, no reading failed, no change was noticed, the audit found nothing, and there's no such folder, link or name. It's never CLEAR unless each public file is approved, or differs from each secret in size or digest.
- **The command.** It judges the scan that it made, for the schedule and the approvals that it parsed, the chosen date and the folder that's shown early. The approvals go by that date alone. With `--show-early`, a report is written only if the schedule has a line for the folder, and it begins with "Showing" and a heading that ends in "early". How the folder is spelled there is only tested. A survey exits with 0 only for CLEAR, after a second scan has matched the first, two audits of the chosen private folder against the whole schedule have agreed and found nothing, and a report has been written, and with 1 only for EXPOSED. (`--help` exits with 0 too.) There's no verdict if its checks find that the campaign has moved or that the schedule or the approvals have changed.
- **What it touches.** It opens one folder, the campaign's, and reaches the disk by reading calls below that. Otherwise it only looks up the campaign's own path, and looks up and reads the `--reveals` and `--approved` files, each exactly as the command line gave it. No function of the program is exempt. That the calls below the folder follow no link and can't climb out is the promise of Stet's library.

### Only tested

These have no proof: where a link leads, that a valid schedule or list of approvals is accepted, that a bad approval is refused with its line's number, that two lines run together are caught, that each size and digest is the file's own, that the scan adds no name of its own and marks nothing as unread without cause, that a change shows in a second scan or audit or in those checks, which of two routes that tie is given, just which names are listed as at risk and with what date, that the audit raises no false alarm, and the report's text.

- test/model.py compares the built program with a slow model on 2,200 random campaigns, where the kernel follows the links. 1,600 have approvals, and 600 of those have loops, placeholders with lines of their own and a folder that's shown early. It then removes what each report names, and surveys again. Where a campaign is clear, it checks that a line leads to each private file, and that the public can't get to new files that it saves in the secret folders: under a new name, through a broken link, or in place of any name there or any file that a line names.
- test/locked.py compares it with a model on 2,300 that have locked folders and files, 1,300 with approvals, on the real disk. It gives up root's capabilities first, so modes bind it as they bind an ordinary user. It owns all the files, so other users' files and ACLs aren't tried.
- test/touches.py watches the system calls of 150 surveys of campaigns with links that lead out. Each call that names a file has to be a read inside the campaign, apart from the runtime's look at /proc, /sys and standard output. It's skipped where strace can't run.
- slow/planted_reads.py adds ten reads that could leave the campaign, one at a time, and checks that `stet prove` refuses each. It takes two minutes, so run it by hand.
- On a simulated disk, tests move a copy or a day with no date, swap a folder for a link that leads out, switch to a new release or new approvals, and fail the disk, at each file operation of a survey.

### Checked at run time, or assumed

The limits in package.stet refuse any write, and any read outside the paths on the command line. Two files with the same SHA-256 digest are taken to be identical. A folder is known by its path, so a secret folder that's empty or holds only approved files, and is also mounted in the public one, isn't seen to be at risk.

NOTES.md has the open questions, and the choices that were made where the spec is silent.
