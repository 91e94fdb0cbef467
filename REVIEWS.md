# Reviews

## 2027-01-07, of b21f747

### Bug: pasting and deleting text can lock everyone out until a restart
**Input.** Run the server with `STET_MEMORY=256M`, the limit that README.md uses as its example. The clearances file lists 16 people, `p0` to `p15`, one for each mix of four labels. `p0` has none, and `p15` has all four and is the steward.
1. `p15` inserts `Offer 4bn.`
2. `p0` inserts 50,000 letters `x` at 0, and deletes 0 to 50,000. He does that 20 times. All 40 edits are `done`, and the report is `Offer 4bn.` again.
3. Anyone sends `hello` on a new connection.

**The right answer** is a `welcome` and a view of ten characters. NOTES.md allows `try_later` when there's too little memory for a view, but the report never had more than 50,010 characters, and the same data takes 7 MB after a restart. An adviser with no labels shouldn't be able to shut the stewards out, since one who can't sign in can't revoke or hide anything.

**What it did.** Each `hello` waited 30 s and got `{"type":"goodbye","reason":"try_later"}`. The steward's open connection was closed in the same way when she asked for a `preview`. With every connection closed for five minutes, the server still held 170 MB, and nobody could sign in. A restart ended it, and nothing was lost.

It also happened with 1 GB and 74 mixes of labels, and with 256 MB, 21 mixes, and five edits that pasted or deleted 300,000 letters. It didn't with 256 MB and 4 mixes, or with 1 GB and 72. With 512 MB and 31 mixes, pasting 900,000 letters, deleting them and pasting them again reset the writer's connection instead, with no `refused` or `goodbye`.

### For the owner to decide
README.md or NOTES.md allows each of these. I saw them all, and each could hurt someone.
1. **A preview can show a passage as hidden when the person can read it.** In the ticket's setup, Cy's preview of Bob is `Offer █ for █.` with an empty `clearance`, while Bob sees `Offer ⟦4bn⟧ for █.` Nothing warns Cy, who may conclude that the price is hidden from Bob. The ticket asks for Bob's own copy, but that would show Cy the price. This is the open question in NOTES.md.
2. **A start with the wrong clearances file undoes what the stewards did, even if that start fails.** Ann revoked Bob's `price`, which the file gives him, and granted it to Di. I started the server with a file that lacked them both, on a port that was in use, so it exited with 1. After a start with the right file, Bob could read the price again, and Di couldn't.
3. **Timing tells roughly how much is hidden.** Di's refusals took 0.08 ms with 10 or 1,000 hidden characters, 0.12 ms with 10,000, and 0.53 ms with 100,000.
4. **So does memory.** With 256 MB, Di's connection was reset when she deleted her two letters across five million hidden ones. In my run four million did that too, where README.md says `done`.
5. **A slow reader is sent words after they've been hidden.** Di had stopped reading when Ann typed a word in the open and then hid it. Di read on after the `hide` was `done`, and got the word.
6. **Late typing can miss the left edge of a passage.** In `Tax 9m.`, Ann inserts `is ` at 4 and hides `9m`. Bob, who has seen neither, types `1` at 4 to make `19m`. He's told `done`, and Di sees `Tax 1is █.` Two rules in NOTES.md meet here: typing at the edge goes inside, and the words that arrive later go first.

### What else I tried, with no bug found
- 72,000 random edits, grants, revokes and previews from 12 connections, many of them late, with kills and restarts. I checked screens, lists, previews and where each letter landed against a model of my own.
- Odd text, names and labels, the edges of positions and revisions, bad JSON, strangers, half a line, a half-closed socket, 70 s of silence, and odd clearances files.
- Four people typing through kills and shutdowns, and a slow steward revoking someone who was flooding her with changes.
- Each data file cut short or removed, a flipped bit, a data folder that's a link or is replaced in use, a second server, and a file that can't grow.
- Late deletions across 4,000 passages and past 9,900 keystrokes, each in under a second. Pasting, hiding, releasing and deleting 999,000 letters took under 2 s each with 65 mixes of labels. With 513 they took 10 to 12 s each, and 7 GB by the end.
