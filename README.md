# prize-survey

A daily prize game keeps its future puzzles and answers in private folders, each with a reveal date. A designer who links to one of those folders, or copies a file out of one, can publish an answer early without knowing it.

This program checks for that. You give it a campaign's folder and a date, and it finds every file that the public can reach while it's still secret, whether by a symbolic link, a hard link or a byte-identical copy. It also warns you of links that would publish art that isn't saved yet. It runs on Linux, and it changes nothing.

## Run a survey

Build the program with `stet build`, which writes tmp/main. Then run it like this:

    tmp/main CAMPAIGN --on DATE

It expects to find these in the campaign's folder, and an option can name another place for each:

| Name | What it is | Option |
|-|-|-|
| `public` | This is the folder that the public can see. | `--public FOLDER` |
| `private` | This holds the days. Each name in it needs a reveal date. | `--private FOLDER` |
| `reveals.txt` | This is the schedule, which says what's secret until when. | `--reveals FILE` |
| `approved.txt` | This lists contents that are harmless to share. You needn't have one. | `--approved FILE` |

A FOLDER is a path from the campaign's folder, and a FILE is a path from where you are.

Each line of the schedule has a reveal date, and then a path from the campaign's folder. A line that begins with # is a comment. What a line names is secret up to the day before its date. A file under several lines is secret until the latest.

## Try it

Run these from the project's top. They make a campaign with two secret days, and then copy one answer and link to the other.

    rm -rf tmp/game
    mkdir -p tmp/game/public tmp/game/private/8 tmp/game/private/9
    printf '2027-01-08 private/8\n2027-01-09 private/9\n' > tmp/game/reveals.txt
    echo otter > tmp/game/private/8/answer
    echo heron > tmp/game/private/9/answer
    cp tmp/game/private/8/answer tmp/game/public/teaser
    ln -s ../private/9 tmp/game/public/art
    ln -s art tmp/game/public/old-art
    tmp/main tmp/game --on 2027-01-07

The report gives each exposed file's shortest public path, below the secret that it gives away:

    private/8/answer is secret until 2027-01-08
      copy: public/teaser

    private/9/answer is secret until 2027-01-09
      same file: public/art/answer (through the link public/art)

    Other routes:
      public/old-art also leads to public/art

    EXPOSED on 2027-01-07: 2 early exposures

## Read the report

The exposures come first. Up to four lists may follow them:

- **Other routes** are more ways to the same files. You have to close these too.
- **At risk** lists what isn't exposed yet, but could get out. Each line gives one of the reasons in the table below.
- **Not read** lists whatever couldn't be examined, such as a locked folder. A link that leaves the campaign is here too, since the survey doesn't follow it and it could lead to a copy.
- **Approved** lists each approval that spared a public file.

| Reason | What it means |
|-|-|
| it has no reveal date | This name is in the private folder, but the schedule forgets it. |
| it leads into a folder that's secret until DATE | This public name would show art that's saved there later. It may link to an empty day, to art that isn't saved yet, or to a placeholder. |
| it leads to a file that's secret until DATE | This public name leads to a placeholder that has its own line in the schedule. |
| it leads to a name that would be public | This is a broken secret link, and art that's saved through it would land in public. |

The last line gives the verdict, and so does the exit code:

| Exit code | Meaning |
|-|-|
| 0 | The campaign is CLEAR. All that's reachable was examined, and nothing is exposed or at risk. |
| 1 | Something is EXPOSED. |
| 2 | No survey was made, or its report was lost. An option, the schedule or the approvals may be wrong, the campaign may be missing, or a new release may have arrived during the survey. |
| 3 | The survey is INCOMPLETE. It found no exposure, but something is at risk or wasn't read. |

## Approve what's harmless to share

Some files are the same in public and in private without being a leak, such as a logo. You can list their contents in approved.txt. Each line has an optional date from which it applies, a SHA-256 digest and a note. If a digest has several lines, the latest date counts. These commands go on from the example above, remove its links, and approve its copy:

    rm tmp/game/public/art tmp/game/public/old-art
    (cd tmp/game && sha256sum public/teaser >> approved.txt)
    tmp/main tmp/game --on 2027-01-07

The campaign is now clear:

    Approved:
      public/teaser: 1 public file, 1 secret file

    CLEAR on 2027-01-07: nothing secret can be reached (1 public file approved)

A line is refused if its note begins with a word that's a date, or has 64 hex digits, a space or a tab, and more text, as when two lines are run together. Any other note is fine, and comments aren't checked.

If one byte of the file changes, it's reported again. Approved material often holds the place of real art, so a public link to it by way of a secret folder is at risk, and so is a link to a secret folder that holds nothing else. If the schedule names an approved file by itself, such as private/winner.txt, a public link to it is at risk until that line's date.

## Try bringing a day forward

`--show-early FOLDER` counts one folder as revealed for this run, and leaves the schedule as it is. Spell FOLDER as its line does, or there's no report. These commands link to day 9 again, and ask what would happen if it were revealed:

    ln -s ../private/9 tmp/game/public/art
    tmp/main tmp/game --on 2027-01-07 --show-early private/9

The report always begins by saying so:

    Showing private/9 early

    Approved:
      public/teaser: 1 public file, 1 secret file

    CLEAR on 2027-01-07: nothing secret can be reached (1 public file approved)

A file in that folder stays secret if another line holds it too, as when a later day links to it. Approvals still go by the date that you gave.

## Time and memory

These were measured on a machine with four cores, with the files already in its cache.

| Campaign | Time | Memory |
|-|-|-|
| 500,000 small files, all of which have to be read | 4 to 5 seconds | 340 MB |
| 100,000 public links to harmless files | 3 to 5 seconds | 125 MB |
| 100,000 public links that are all at risk | 4 to 7 seconds | 170 MB |
| 100,000 lines in the schedule, and as many approvals | about 3 seconds | 105 MB |

Most files needn't be read. A file is read only if one on the other side has its size, or if something is approved and the file is both public and secret, or is linked to by way of a secret folder.

## Where CLEAR can mislead

CLEAR is about the campaign as the survey saw it, and goes by your schedule and approvals. In these cases it can be CLEAR although something is out early, or soon will be.

**A day can be forgotten without a warning.**

- A past line for a parent folder dates every day that's added there. With `2027-01-01 private` in the schedule, a new private/10 counts as revealed, and a public link to it is CLEAR. So it is with a past line for a link that has moved on, such as `2027-01-06 private/latest` once that link leads to day 10.
- Days outside `private` get no check for a date unless you give `--private`. If your days are in `days`, and the schedule forgets days/10, a public link to it is CLEAR.

**An approval can apply too early.** If you append a line to a comment that has no line break at its end, that line is lost, with its date. An earlier line for the same digest then counts in its place.

**What you do next can publish a secret, and only the next survey says so.**

- An approved placeholder may be shared, by a hard link or because its secret name links to a file that the public can reach too. That's CLEAR, but writing the real art into it changes the public file as well.
- A link that goes on from a file isn't at risk if that file is secret only because a secret link leads to it. With `private/9/art -> ../../shared/art` and `public/a -> ../shared/art/big.png`, the campaign is CLEAR. If the file shared/art then becomes a folder, what's in it is both secret and public.
- A folder is known by its path. So a secret folder that's empty or holds only approved files, and is also mounted in the public one, isn't seen to be at risk.

**Some changes during a survey can be missed.** If you can, survey a campaign that's holding still.

- A change may leave no sign on the disk. That's so for a write through a memory map, for a folder that's moved, moved back and then written in, and for a link that's put back with the same inode within one tick of the disk's clock.
- A change may come after the survey's last look at that place.
- The survey doesn't look at links above the campaign, apart from the last name of the path that you gave. So `live` in `/games/live/spring` or `/games/live/.` can be switched and switched back unnoticed, and so can a link that `live` leads to. That can't mix two releases' files, since the survey holds one folder open throughout.
- A file that `--reveals` or `--approved` names is only compared before and after. If a link on the way to it is switched and switched back, that file may come from another release.

## How far to trust it

The program reads the schedule and the approvals, scans the disk into a map of folders, files and links, and then judges that map. A separate audit looks for names in the private folder that have no date.

Some of its rules are proved, which means that `stet prove` checks them for every possible input. Others are only tested, on examples and on random campaigns, by `stet test --scripts`.

### Proved

These rules hold for the text that was read and the map that was made. That those match the disk, and that the report prints what was found, is mostly only tested.

- **The schedule.** If it's accepted, no line is lost, misread or made up. A line counts as still secret exactly when its date is after yours and it doesn't spell the folder that you show early.
- **The approvals.** If they're accepted, no line's date or digest is lost, misread or made up. A digest is approved exactly when it's listed, and none of its lines has a date after yours. Showing a folder early doesn't change that.
- **The scan.** Nothing is dropped silently. Each folder on the map was listed, and each name in it is on the map too, or else that folder or name is marked as not read. A link that couldn't be followed is never taken for a broken one.
- **The reading.** If a public file and a different, secret file have the same size, each is read or is marked as not read. A file gets a digest only if it's the one that was scanned, and reading it didn't fail. A file that's read only to see if it's approved is never marked as not read.
- **Routes.** Everything that a route leads to is found. The route that's chosen is a real one, and none from the public folder is shorter.
- **Dates.** A secret takes the latest date of the private folders that hold it.
- **Exposures.** A public file is an exposure exactly when it's a secret or has a secret's digest, unless it was read and its digest is approved. Then it's counted as approved.
- **Other routes.** Each is real, and leads to an exposure. If you remove one name from each of them, and from each exposure's shortest path, no route to those exposures is left.
- **Names with no date.** If the audit finds nothing, either the private folder has a date, or each name in it has one or is a folder that passes this same check. Only the default private folder may be missing.
- **Links made before the art.** In a clear campaign:
  - The public reaches nothing secret but approved files, not even an empty folder.
  - No broken public link is waiting for a name in a secret folder.
  - No public link goes by way of a name in a secret folder to an approved file, or to nowhere, as a loop does.
  - No public link goes on from a file that lies in a secret folder, or that has a still-secret line of its own.
  - No public name for an approved file is, or links to, a name that has a still-secret line of its own.
  - No broken secret link is waiting for a name in a public folder, or for the same name as a broken public link.
- **The verdict.** It's EXPOSED exactly when there's an exposure. Otherwise it's CLEAR exactly when nothing is marked as not read, no change was noticed, the audit found nothing, and the six rules just above hold. It's never CLEAR unless each public file is approved, or differs from each secret in size or digest.
- **The exit code.** A survey exits with 1 only for EXPOSED. It exits with 0 only for CLEAR, after two scans have agreed, two audits have agreed, each link that a scan recorded has been found unchanged, and a report has been written. (`--help` exits with 0 too.) There's no verdict if it notices that the campaign has moved, or that the schedule or the approvals have changed.
- **Your options.** The survey goes by the date, the public and private folders, and the folder to show early that you gave. With `--show-early`, there's a report only if the schedule has a line for that folder, and it begins "Showing … early".
- **What it touches.** It opens only the campaign's folder, and only reads below it. Apart from that, it looks up the campaign's own path, and reads the `--reveals` and `--approved` files that you named. That a read below the folder follows no link and can't climb out is the promise of Stet's library.

### Only tested

These are tested, but have no proof:

- **Reading the inputs.** The right schedule and approvals are read, and in full. Valid ones are accepted, and a bad approval is refused with its line's number. Two lines of the schedule or of the approvals that are run together are caught, and so is a date at the start of a note.
- **Following paths.** The survey works out rightly where a link, a line of the schedule or the public path leads, which names it passes on the way, and which name a broken one is waiting for. Each folder is given its own line's date.
- **Matching the disk.** The right folder is listed, each size and digest is the file's own, and each file is read whose approval matters.
- **Noticing a change.** A change during a survey is noticed, apart from those under "Where CLEAR can mislead". That includes a link on the way to something public or secret that's switched, even if it's switched back, and a folder on that way that's moved.
- **Saving new art.** The six rules on links are enough to keep a new file in a secret folder from the public.
- **False alarms.** The scan adds no name of its own, and neither it nor the audit complains without cause.
- **The report.** It shows every exposure and route that was found, and its last line gives the same verdict as the exit code. It lists the right names as at risk, with the right dates, and gives the right one of two routes that tie. The approvals' notes are right, and so is the folder's name after "Showing".

The tests include these:

- test/model.py compares the built program with a slow model on 2,200 random campaigns, where the kernel follows the links. 1,600 have approvals, and 600 of those have loops, placeholders with lines of their own and a folder that's shown early. It then removes what each report names, and surveys again. Where a campaign is clear, it checks that a line leads to each private file, and that the public can't get to new files that it saves in the secret folders: under a new name, through a broken link, in place of any name there or any file that a line names, or in a folder that replaces such a file.
- test/locked.py compares it with a model on 2,300 that have locked folders and files, 1,300 with approvals, on the real disk. It gives up root's capabilities first, so modes bind it as they bind an ordinary user. It owns all the files, so other users' files and ACLs aren't tried.
- test/touches.py watches the system calls of 150 surveys of campaigns with links that lead out. Each call that names a file has to be a read inside the campaign, apart from the runtime's look at /proc, /sys and standard output. It's skipped where strace can't run.
- test/switches.py surveys a campaign 2,000 times on the real disk, while a link is switched back and forth between two releases that are both exposed. It does the same with two releases of the schedule and the approvals.
- slow/planted_reads.py adds ten reads that could leave the campaign, one at a time, and checks that `stet prove` refuses each. It takes about three minutes, so run it by hand.
- On a simulated disk, the tests in src/end_to_end move a copy or a day with no date, swap a folder for a link that leads out, switch to a new release or new approvals, switch a link and switch it back, and fail the disk, at each file operation of a survey.

### Checked at run time, or assumed

The limits in package.stet refuse any write, and any read outside the paths on the command line. Two files with the same SHA-256 digest are taken to be identical.

## Find your way around the code

NOTES.md has the rules that must always hold, and the choices that were made where the spec is silent. `run` in src/main.stet shows the steps of a survey, and these modules carry them out:

- schedule.stet and approvals.stet read the inputs, by way of lines.stet.
- campaign.stet follows paths on the disk. scan.stet uses it to make the map in tree.stet, and audit.stet uses it to look for names with no date.
- routes.stet searches the map, contents.stet reads the files, and survey.stet decides what's exposed.
- risks.stet says what's at risk, and changes.stet says how a change during a survey is noticed.
- report.stet words the findings, with the other routes from detours.stet.

The top of src/main.tests has a map of the tests that run the whole program.
