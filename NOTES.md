# Notes

## Rules that must always hold
1. If the public can get to a file that's still secret, by any links or as a byte-identical copy, I'm told, unless I've approved its contents.
2. Nothing is called an exposure unless the public can get to it and it's still secret on my date.
3. The path that I'm given works, and no public path to that file is shorter.
4. A file under several reveal dates stays secret until the latest.
5. The campaign is never called clear while a reachable folder remains unread.
6. The survey changes nothing, and explores nothing outside the campaign folder.
7. The campaign is never clear while something in the private folder has no reveal date.
8. Whatever I approve, if the campaign is clear, saving a new file with new contents in a still-secret folder can't expose that file.
9. An approval hides only the exact contents that I approved, and only from its date on. If one byte changes, I'm told again.
10. A report that's made with `--show-early` always says so.
11. In a clear campaign, no public link is waiting for a secret file to become a folder. That covers a file that lies in a secret folder, or has a line of its own.
12. A campaign is never clear if a link on the way to its public or secret files was switched during the survey. That covers each link inside the campaign, and the last name of the campaign's path as I gave it. It covers no other link above the campaign, since rule 6 comes first.

## Other rules
- A file stops being secret on its reveal date, and not the day after.
- `--show-early FOLDER` makes each line that's spelled as FOLDER count as past, whatever its date, and ignores slashes at the end of either. If there's no such line, there's no report, and the exit code is 2. The folder may be missing, unless its line is past and looks like two run together. Approvals still go by `--on`.
- `--show-early` doesn't reveal what another line keeps secret. A file stays secret, with that line's date, if a line that's still to come names a folder above it, names the file itself, spells its folder another way, or names a day that links to it.
- A file that's shown early is still an exposure if another day that's still secret has the same contents.
- An empty file is a copy of an empty secret, even if both are only a `.gitkeep`. So is a logo that every day's folder repeats, and an old answer that's the same as a future one. Each is an exposure until it's approved.
- What a private folder links to is secret. So a link from it to public art makes that art an exposure, and a link from each day to the day before keeps every past day secret until the last date.
- A link that leaves the campaign isn't followed, and counts as not read, since what it leads to could be a copy.
- A path through more than 40 links, or of more than 4,095 bytes, is a route. Linux refuses it whole, but it works a folder at a time. It's given as the shortest even if a longer path would open whole, which then appears under "Other routes".
- A name in the private folder has a date if a line of the schedule, past or future, names or leads to it or to a folder above it. So does a symbolic link to something that has one. A folder that a line passes through, or a link to one, is checked name by name. Any other name is at risk. Nothing beneath it is listed, and it doesn't become secret.
- A name that a dated folder only links to is secret, but still needs a line of its own. So does a hard link or a broken link in the private folder, unless a line names a folder above it.
- A line passes through each folder that its path enters and goes on from, even if it then turns back by `..` or leads nowhere. A slash after a file's name leads nowhere, so such a line doesn't date the file. A folder that has several names is checked once, by its shortest path.
- A folder that this check can't read counts as not read, once, after the other such places. So does a link that it can't follow, and a missing private folder if `--private` was given. If the private folder is a file, that file needs a date.
- A public name in a folder that isn't secret is at risk if it's a broken link whose first missing name would lie in a secret folder, or if it is or links to a secret folder from which no exposure and nothing unread can be reached. So is the public folder itself, which also counts as not read if it's a broken link.
- Such a name is also at risk if it's a symbolic link to an approved file, and that file's name, or a link on the way to it, lies in a secret folder. It's given the latest of those folders' dates. A public path that names such a file is at risk even if it's no link, for the sake of rule 8.
- Such a name is also at risk if it leads to an approved file, and a still-secret line names it or a name that it links to. It's given the latest of those lines' dates. A line names only its own last name, and not what that links to.
- Such a name is also at risk if it leads nowhere, though no name is missing, by way of a link in a secret folder. That is, it loops or goes on from a file. It's given the latest of those folders' dates. The way ends at its 41st link, where Linux gives up.
- A public link that goes on from a file, even by only a slash, is at risk just as a link to that file would be if the file were approved, with the same words and date. The public folder counts only if it's a link.
- Those last three rules add no line for a path that already has one under "At risk". So a link that goes on from a file by way of a secret link keeps the date of that link's folder, even if the file's is later.
- A hard link to an approved file isn't at risk, and nor is a secret link to an approved public file. Writing into that file by its secret name makes no new file, so rule 8 doesn't cover it. The next survey reports it.
- A broken link in a secret folder is at risk, by its secret path, if its first missing name would lie in a folder that the public can reach, or is the first missing name of a broken link that the public can reach. That may be the same link, or the public folder itself.
- Any other broken link or loop of links leads nowhere and isn't reported. A link to a name that's too long for the disk counts as not read.
- An option that's given twice is refused. A survey has one date, one public folder, one private folder, one schedule, one file of approvals and at most one folder that's shown early.
- A path's length is the number of names in it. Of two that tie, the first in name order is given.
- A schedule that lists nothing is refused. A file of approvals that lists nothing is fine.
- If a digest has several lines, only the one with the latest date counts, or the first of those that tie. A line with no date is the earliest. The line that counts gives the note, and its place in the report.
- On any date, an approval is refused if its note's first word is a date, or if its note has 64 hex digits, then a space or a tab, and then more text. A date that doesn't exist, such as 2027-02-30, is only a word.
- A line that `sha256sum` begins with a backslash, as it does if the file's name has one, is refused like any other line that's no approval.
- A file that can't be read is never approved. An approval gives nothing a reveal date, and doesn't change the places not read.
- "Approved" lists only the approvals that spared a public file from being an exposure. A file counts once on each side, however many names it has.
- The public path, or a private one, may name a single file.
- A file's mode and owner don't make it private. Whatever the survey can reach, the public is taken to reach too.
- The lines of a schedule, or of the approvals, end in LF or CR LF. A file with another kind of line break inside a line, such as a lone CR, is refused.
- A schedule is refused if a past reveal's folder can't be found, and its name has a date that's still to come and then a blank. That's how two lines read when they're run together. It's refused even if that line is the one shown early.
- "Not read" lists and counts each path once, with its first reason. Paths that are spelled differently stay apart.
- A link in a folder that can be passed through but not listed counts as not read.
- A link may climb out of a locked folder by `..`, which Linux would refuse. The public may have rights that the survey lacks.
- A pipe, a socket or a device is never opened, and counts as not read. CAMPAIGN/reveals.txt or CAMPAIGN/approved.txt is refused if it's one of those, or a link out of the campaign. If approved.txt is a broken link, nothing is approved.
- A private folder that's missing or can't be read counts as not read, until its reveal date. From then on a missing one is ignored, since it may have been moved or removed.
- An absolute link is inside the campaign if it begins with the campaign's real path, or with the path on the command line. Doubled slashes and `/./` make no difference in either.
- In the report, a backslash is doubled, and each byte that isn't safe to print is written as `\xhh`.
- A file that can't be opened counts as not read only if a file on the other side has its size.
- Secrets with the same contents are listed together, above the public files that give them away.
- A link back to the public folder itself isn't listed as another route.
- If anything reachable changes during a survey, the campaign isn't clear, and the report names the first such place, and each file that was replaced before it was read.
- A switch of a link on the way to something public or secret is such a change, even if it's switched back. If nothing else has changed, the report names the first place that was reached that way.
- So is a move of a folder on that way, or a change of its mode, once the scan has passed it. Adding or removing other names in such a folder is no change, and can hide a move that's undone.
- A change isn't noticed if it leaves no sign on the disk, as with a write through a memory map, or a link that's put back with the same inode within one tick of the disk's clock. Nor is one that comes after the survey's last look at that place.
- If the schedule or the approvals change during a survey, or the campaign folder is moved or replaced, or the link that names it is switched, there's no report, and the exit code is 2. So it is if a link on the way to CAMPAIGN/reveals.txt or CAMPAIGN/approved.txt is switched, even if it's switched back. A file that an option names is only compared before and after.
