# Notes

## Rules that must always hold
1. Nothing that I'm sent tells me the words or the length of a passage that's hidden from me. That includes revision numbers and refusals. A shortage of memory can tell roughly how much is hidden.
2. When I delete across a placeholder, the text behind it stays, even if it's hidden or released while my request is on its way.
3. What I type inside a restricted passage is restricted from its first character, even if the passage is hidden or released while I type. When my typing is `done`, it's also inside every passage that has since hidden a character next to my cursor.
4. My edit lands where I made it in my own copy, whatever others have done since, or else it's refused and changes nothing. So when my hide is `done`, every letter that I chose is inside it.
5. If I apply the changes that I'm sent, hiding and releasing among them, my screen shows just what I'd see by signing in again.
6. An edit that was confirmed, or that anyone was shown, survives a crash.
7. An edit that I send before the answer to my last one is refused and changes nothing, whatever that answer is and whatever others have done. Only a lucky guess of the answer's random revision gets past this.
8. However much anyone has typed, the size of my view never stops me from hiding a passage, so long as the server has the disk and memory for it.
9. From when my label is revoked until it's given back, I'm sent nothing newly written behind it, and I can't change what's behind it or who has it, even by a request that was already on its way.
10. Nobody is shown the inside of a passage unless they're already on its label's saved list, and no list ever loses a row.
11. Nothing that I'm sent tells me whether a label that I lack exists, what it's called, or who has it. A shortage of memory can tell roughly how many mixes of labels there are.
12. A preview uses just the labels that I and the person whom I named both have, so it never shows words that are hidden from either of us. It doesn't say whether any labels were left out.
13. A preview changes nothing in the report, the labels or the lists, and nobody else is told of it.
14. A start that never listens changes nobody's labels, and no list.
15. Text that has been deleted never stops me from signing in, previewing or editing.
16. One other person's signed-in connections never keep me from signing in, however many they try to open. A flood of connections that aren't signed in can, and that takes no token.

## Other rules
### Late edits
An edit is *late* if the writer's view has changed since the revision that it names.
- Late typing in text that has since been hidden, or at either edge of it, goes inside the new passage. If the writer isn't cleared for that passage, it's a `conflict`.
- Late typing is a `conflict` if the character on either side of its cursor, on the writer's screen, has since been put in a new passage that the words wouldn't land in, even one that has been released again. A mark or a placeholder is such a character too. But if the new passage is just one placeholder, under a label that the writer lacks, their view hasn't changed, so by rule 1 it doesn't count.
- Late typing or releasing is a `conflict` if a passage around it has since been released.
- When two people type at one spot, the words that arrive later go first.
- A late deletion spares whatever has since been hidden from its writer.
- Late hiding takes in what has since been typed in its range or at its edges. It's a `conflict` if a mark or a placeholder has come or gone there, or if a letter that its writer chose has been deleted. Letters that were typed since, or that are behind the writer's placeholders, weren't chosen.
- A late release is a `conflict` if anything that its writer can see in the passage has changed, or if text right before it has been hidden from them.
- An edit or a `grant` is too old, and so `stale`, once its view has had about 10,000 more keystrokes, or 2,000,000 characters of changes. A client that's that far behind is sent a new `view`.

### Views and labels
- An edit that changes nothing is `done`, and nobody is sent a `change`.
- A placeholder doesn't show its label, and passages side by side each have their own.
- Hiding doesn't take back what was written in the open while a reader was signed in. A slow client is still sent those changes, and then the one that hides them.
- A passage whose label nobody has stays hidden from everyone, until the clearances file gives that label out again.
- When a slow client's labels change, the changes that the server hasn't begun to send it are dropped, and the new `view` takes their place. An edit that was saved just before is still `done`, which may come after that `view`.

### Stewards
- Someone who is in the clearances file but has no token can be granted labels, and is on their lists.
- A steward needs no label to ask for a preview, and one that's refused never waits for memory.
- A steward's grants last after the steward has lost the label, or is no longer a steward.
- A `revoke` may use the room that the store holds back, so it can be `done` when a full disk or memory makes edits `unavailable`. `insiders` and `preview` save nothing, so they're never `unavailable`.
- A list's times are those of the server's clock, rounded down to the second. If that's set back, rows keep their true order, though their times don't show it.

### Starting
- A start applies the clearances file once it has its port, and before it prints `listening on` or accepts anyone. If it's killed or its disk fails just then, the file may have been applied.
- The server doesn't start if someone has a token but isn't in the clearances file, or if a person's name is over about 8,000 bytes, which is the store's limit on a key.
- It exits with 3 if another server is using the data folder, and with 4 if the saved report is damaged, such as one in which a passage lacks a mark.
- `--stewards` takes each name exactly as it's written, so an empty list, or a space after a comma, is a bad setting.

### Connections
- A client has 30 seconds to start signing in, with a line of at most 1 KiB. Any line has to arrive within 2 minutes, with no pause of 30 seconds. After signing in, a client may stay silent, but is dropped if it reads nothing that's waiting for it for a minute.
- A line that isn't a request closes the connection, for `bad_request`. That includes a position that isn't a whole number from 0 to 2^32 - 1, and a field too many, such as a revision in a `revoke`, `insiders` or `preview`.
