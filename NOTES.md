# Notes

## Rules that must always hold
1. If the public can get to a file that's still secret, by any links or as a byte-identical copy, I'm told, unless I've approved its contents.
2. Nothing is called an exposure unless the public can get to it and it's still secret on my date.
3. The path that I'm given works, and no public path to that file is shorter.
4. A file under several reveal dates stays secret until the latest.
5. The campaign is never called clear while a reachable folder remains unread.
6. The survey changes nothing, and explores nothing outside the campaign folder.
7. The campaign is never clear while something in the private folder has no reveal date.
8. Whatever I approve, if the campaign is clear, saving a new file with new contents in a still-secret folder can't expose that file.
9. An approval hides only the exact contents that I approved, and only from its date on. If one byte changes, I'm told again.
10. A report that's made with `--show-early` always says so.
11. In a clear campaign, no public link is waiting for a secret file to become a folder. That covers a file that lies in a secret folder, or has a line of its own.
12. A campaign is never clear if a link on the way to its public or secret files was switched during the survey. That covers each link inside the campaign, and the last name of the campaign's path as I gave it. It covers no other link above the campaign, since rule 6 comes first.

## Other rules

### What's secret, and what's exposed
- What a private folder links to is secret. So a link from it to public art makes that art an exposure, and a link from each day to the day before keeps every past day secret until the last date.
- Any byte-identical copy is an exposure until it's approved, even an empty `.gitkeep`, a logo that every day repeats, or an old or early answer that's the same as one that's still secret.
- The public path, or a private one, may name a single file.
- A file's mode and owner don't make it private. Whatever the survey can reach, the public is taken to reach too.
- `--show-early FOLDER` makes each line that's spelled as FOLDER count as past, whatever its date, and ignores slashes at the end of either. The folder may be missing. A line that's still to come keeps a file in it secret, with that line's date, if it names a folder above, the file itself, the same folder by another spelling, or a day that links to it.

### Following links
- An absolute link is inside the campaign if it begins with the campaign's real path, or with the path on the command line. Doubled slashes and `/./` make no difference in either.
- A link may climb out of a locked folder by `..`, which Linux would refuse. The public may have rights that the survey lacks.
- A link or a path *leads nowhere* if it loops, or if it goes on from a file, even by only a slash. Its way ends at its 41st link, where Linux gives up.
- A path through more than 40 links, or of more than 4,095 bytes, is still a route, since it works a folder at a time. It's given as the shortest even if a longer path would open whole, which then appears under "Other routes".

### What's at risk
- A name in the private folder is at risk unless it has a date. Nothing beneath it is listed, and it doesn't become secret. If the private folder is a file, that file needs a date.
  - A name has a date if a line, past or future, names or leads to it or to a folder above it. So does a symbolic link to something that has one. It isn't enough to be a hard link to a dated file, to be linked to from a dated folder, or to be approved.
  - A folder that a line passes through, or a link to one, is checked name by name, once, by its shortest path. A line passes through each folder that its path enters and goes on from, even if it then turns back by `..` or leads nowhere.
- An *entrance* is the public path, or a name in a public folder that isn't secret. It's at risk for the first of these reasons that applies:
  1. It is or links to a secret folder from which no exposure and nothing unread can be reached, or it's a broken link whose first missing name would lie in a secret folder. It's given that folder's date.
  2. It leads to an approved file or nowhere, and a link on its way, or the approved file's name, lies in a secret folder. It's given the latest of those folders' dates.
  3. It goes on from a file that lies in a secret folder. It's given that folder's date.
  4. It leads to an approved file or goes on from any file, and a still-secret line names it, that file or a link on the way. It's given the latest of those lines' dates. A line names only its own last name, and not what that links to.
- The public path counts as a broken link, or as going on from a file, only if it's a link.
- An entrance that leads nowhere, or has only the fourth reason, isn't listed if its path is already at risk by another rule.
- A broken link in a secret folder is at risk, by its secret path, if its first missing name would lie in a folder that the public can reach, or is the first missing name of a broken link that the public can reach. That may be the same link, or the public path.
- Nothing else is at risk. Any other link that's broken or leads nowhere isn't reported.

### What counts as not read
- These count as not read:
  - A public path that's missing or leads nowhere, and a private folder that's missing or can't be read, until its reveal date.
  - A link in a folder that can be passed through but not listed, and a link to a name that's too long for the disk.
  - A pipe, a socket or a device, which is never opened.
  - A file that can't be opened, but only if a file on the other side has its size. Such a file is never approved.
  - After all of those, a folder that the check for dates can't read, a link that it can't follow, and a missing folder that `--private` names.
- Each path is listed and counted once, with its first reason. Paths that are spelled differently stay apart. An approval changes none of this.

### Changes during a survey
- Apart from those that README.md says can be missed, a change during a survey keeps the campaign from being clear:
  - If anything reachable changes, "Not read" names the first such place, and each file that was replaced before it was read.
  - A link on the way to something public or secret may not be switched, even if it's switched back. Nor may a folder on that way be moved or have its mode changed, once the scan has passed it, though other names may be added to it or removed. If nothing else has changed, the report names the first place that was reached that way.
  - There's no report, and the exit code is 2, if the schedule or the approvals change, or the campaign folder is moved or replaced. So it is if the link that names the campaign, or a link on the way to CAMPAIGN/reveals.txt or CAMPAIGN/approved.txt, is switched, even if it's switched back.

### The options, the schedule and the approvals
- An option that's given twice is refused.
- CAMPAIGN/reveals.txt or CAMPAIGN/approved.txt is refused if it's a pipe, a socket, a device or a link out of the campaign. If approved.txt is a broken link, nothing is approved.
- The lines of either end in LF or CR LF. A file with another kind of line break inside a line, such as a lone CR, is refused.
- A schedule that lists nothing is refused. A file of approvals that lists nothing is fine.
- A schedule is refused if a past reveal's folder can't be found, and its name has a date that's still to come and then a blank. That's how two lines read when they're run together. It's refused even if that line is the one shown early.
- Of a digest's lines, one with no date is the earliest, and the first of those that tie counts. The line that counts gives the note, and its place in the report.
- An approval's note is checked whatever the survey's date. A date that doesn't exist, such as 2027-02-30, is only a word there.
- A line that `sha256sum` begins with a backslash, as it does if the file's name has one, is refused.

### The report
- A path's length is the number of names in it. Of two that tie, the first in name order is given.
- Secrets with the same contents are listed together, above the public files that give them away.
- A link back to the public folder itself isn't listed as another route.
- Under "Approved", a file counts once on each side, however many names it has.
- A backslash is doubled, and each byte that isn't safe to print is written as `\xhh`.
