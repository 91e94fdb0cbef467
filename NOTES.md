# Notes

## Open questions
**Should the server guard against a flood of connections that aren't signed in?** After any `goodbye` but `too_many_connections`, it reads on for up to 8 seconds while the client keeps sending, so that the goodbye isn't lost. Such a connection counts for no person, but still takes one of the server's places. Anyone who can reach the port, with or without a token, can keep others out that way for as long as they keep reconnecting. Closing at once would stop it, but could lose a goodbye, so it's as it was.

## Rules that must always hold
1. Nothing that I'm sent tells me the words or the length of a passage that's hidden from me. That includes revision numbers and refusals. A shortage of memory can tell roughly how much is hidden, as README.md says.
2. When I delete across a placeholder, the text behind it stays, even if it's hidden or released while my request is on its way.
3. What I type inside a restricted passage is restricted from its first character, even if the passage is hidden or released while I type.
4. My edit lands where I made it in my own copy, whatever others have done since, or else it's refused and changes nothing.
5. If I apply the changes that I'm sent, hiding and releasing among them, my screen shows just what I'd see by signing in again.
6. An edit that was confirmed, or that anyone was shown, survives a crash.
7. An edit that I send before the answer to my last one is refused and changes nothing, whatever that answer is and whatever others have done. Only a lucky guess of the answer's random revision gets past this.
8. However much anyone has typed, the size of my view never stops me from hiding a passage.
9. From when my label is revoked until it's given back, I'm sent nothing newly written behind it, and I can't change what's behind it or who has it, even by a request that was already on its way.
10. Nobody is shown the inside of a passage unless they're already on its label's saved list, and no list ever loses a row.
11. No answer or list tells me whether a label that I lack exists, or who has it. A shortage of memory can tell roughly how many mixes of labels there are.
12. A preview never shows me words that are hidden from the person whom I named.
13. A preview changes nothing in the report, the labels or the lists, and nobody else is told of it.
14. A preview uses just the labels that the person and I both have, and doesn't say whether any were left out.
15. A start that never listens changes nobody's labels, and no list.
16. When my hide is `done`, every letter that I chose is inside it.
17. When my typing is `done`, it's inside every passage that has since hidden a character next to my cursor.
18. Text that has been deleted never stops me from signing in, previewing or editing.
19. One other person's connections never keep me from signing in, however many they open. The open question has what this leaves out.

## Other rules
An edit is *late* if the writer's view has changed since the revision that it names.
- Late typing in text that has since been hidden, or at either edge of it, goes inside the new passage. If the writer isn't cleared for that passage, it's a `conflict`.
- Late typing is a `conflict` if the character on either side of its cursor, on the writer's screen, has since been put in a new passage that the words wouldn't land in, even one that has been released again. A mark or a placeholder is such a character too. But if the new passage is just one placeholder, under a label that the writer lacks, their view hasn't changed, so by rule 1 it doesn't count.
- Late typing or releasing is a `conflict` if a passage around it has since been released.
- When two people type at one spot, the words that arrive later go first.
- A late deletion spares whatever has since been typed, released, or hidden from its writer.
- Late hiding takes in what has since been typed in its range or at its edges. It's a `conflict` if a mark or a placeholder has come or gone there, or if a letter that its writer chose has been deleted. Letters that were typed since, or that are behind the writer's placeholders, weren't chosen.
- A late release is a `conflict` if anything that its writer can see in the passage has changed, or if text right before it has been hidden from them.
- An edit is `stale` once its view has had about 10,000 more keystrokes, or 2,000,000 characters of changes. A client that's that far behind is sent a new `view`. Both come sooner when memory is short, and so does a `stale` for a `grant`.
- An edit that changes nothing is `done`, and nobody is sent a `change`.
- Hiding in a full view adds its marks all the same, so a view can grow without limit. Like any edit, a `hide` still needs the server to have disk and memory for it.
- A placeholder doesn't show its label, and passages side by side each have their own.
- Hiding doesn't take back what was written in the open while a reader was signed in. A slow client is still sent those changes, and then the one that hides them.
- A passage whose label nobody has stays hidden from everyone, until the clearances file gives that label out again.
- A label's name is kept from those who don't have it, since it may name the target.
- The server doesn't start on a saved report that's damaged, such as one in which a passage lacks a mark. It exits with 4.
- A start applies the clearances file once it has its port, and before it prints `listening on` or accepts anyone. If it's killed or its disk fails just then, the file may have been applied.
- The server doesn't start if someone has a token but isn't in the clearances file.
- `--stewards` takes each name exactly as it's written, so an empty list, or a space after a comma, is a bad setting.
- Someone who is in the clearances file but has no token can be granted labels, and is on their lists.
- A steward needs no label to ask for a preview.
- A steward's grants last after the steward has lost the label, or is no longer a steward.
- When a slow client's labels change, the changes that the server hasn't begun to send it are dropped, and the new `view` takes their place. An edit that was saved just before is still `done`, which may come after that `view`.
- A `revoke` may use the room that the store holds back, so it can be `done` when a full disk or memory makes edits `unavailable`. `insiders` and `preview` save nothing, so they're never `unavailable`.
- With too little memory left to build a view, a connection whose labels change waits 30 seconds for some, and is then closed with `try_later`, as one that's signing in would be. It's sent nothing meanwhile. A `preview` waits in the same way, unless it's refused.
- The server doesn't start if a person's name is over about 8,000 bytes, which is the store's limit on a key.
- A `revoke`, `insiders` or `preview` that names a revision isn't a request, like any line with a field too many.
- A list's times are those of the server's clock, rounded down to the second. If that's set back, rows keep their true order, though their times don't show it.
- A client has 30 seconds to start signing in, with a line of at most 1 KiB. Any line has to arrive within 2 minutes, with no pause of 30 seconds. After signing in, a client may stay silent, but is dropped if it reads nothing that's waiting for it for a minute.
- A line that isn't a request closes the connection, and so does a position that isn't a whole number from 0 to 2^32 - 1.
