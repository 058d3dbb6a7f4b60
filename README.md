# prize-survey

Finds every route from a promotion's public folder to material that's still supposed to be secret, whether by a symbolic link, a hard link or a byte-identical copy. It runs on Linux, and only reads.

Build it with `stet build`, which writes tmp/main.

    tmp/main CAMPAIGN --on DATE [--public FOLDER] [--reveals FILE]

The public folder is CAMPAIGN/public, and CAMPAIGN/reveals.txt lists the private ones. Each of its lines has a reveal date and then a path from the campaign folder. A line that begins with # is a comment.

## Try it

    mkdir -p tmp/game/public tmp/game/private/8 tmp/game/private/9
    printf '2027-01-08 private/8\n2027-01-09 private/9\n' > tmp/game/reveals.txt
    echo otter > tmp/game/private/8/answer
    echo heron > tmp/game/private/9/answer
    cp tmp/game/private/8/answer tmp/game/public/teaser
    ln -s ../private/9 tmp/game/public/art
    ln -s art tmp/game/public/old-art
    tmp/main tmp/game --on 2027-01-07

This prints each exposed file's shortest public path, below the secret that it gives away:

    private/8/answer is secret until 2027-01-08
      copy: public/teaser

    private/9/answer is secret until 2027-01-09
      same file: public/art/answer (through the link public/art)

    Other routes:
      public/old-art also leads to public/art

    EXPOSED on 2027-01-07: 2 early exposures

"Other routes" have to be closed too. A last section, "Not read", lists whatever couldn't be examined, such as a locked folder or a link that leaves the campaign.

| Exit code | Meaning |
|-|-|
| 0 | CLEAR: all that's reachable was examined, and nothing is exposed |
| 1 | EXPOSED |
| 2 | No survey was made, or its report was lost: a wrong option, a bad schedule, no such campaign |
| 3 | INCOMPLETE: no exposure was found, but something wasn't read |

Half a million small files take about 5 seconds and 300 MB. A file is read only if one on the other side has its size.

## How far to trust it

The program scans the disk into a graph of folders and files, and then judges that graph. These are **proved** of the judging, for any graph:

- Everything that some route leads to is found. The route that's chosen is a real one, and none from the public folder is shorter.
- A private folder counts exactly when its reveal date is after the chosen date, and a file under several stays secret at least until the latest.
- A public file is paired with a secret exactly when they're the same file, or were both read and have the same digest. No two that have the same size are left out of the reading.
- The verdict is never clear if anything public or secret is marked as unread, or if a change was noticed. Nor is it clear unless each public file differs from each secret in size or digest.

These are only **tested**: following links, building the graph and marking what's unread, hashing, noticing changes, parsing the schedule, listing the other routes, the command that joins these steps, and the report's text and exit code. The tests compare the built program with a slow model on 600 random campaigns, where the kernel follows the links. They also move a copy, and fail the disk, at each file operation of a survey.

Two files with the same SHA-256 digest are taken to be identical. At run time, the limits in package.stet refuse any write, and any read outside the paths on the command line.

NOTES.md has the open questions, and the choices that were made where the spec is silent.
