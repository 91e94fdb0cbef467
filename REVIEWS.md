# Reviews

## 2027-01-07, of b21f747

### Bug: pasting and deleting text can lock everyone out until a restart
**Input.** Run the server with `STET_MEMORY=256M`, the limit that README.md uses as its example. The clearances file lists 16 people, `p0` to `p15`, one for each mix of four labels. `p0` has none, and `p15` has all four and is the steward.
1. `p15` inserts `Offer 4bn.`
2. `p0` inserts 50,000 letters `x` at 0, and deletes 0 to 50,000. He does that 20 times. All 40 edits are `done`, and the report is `Offer 4bn.` again.
3. Anyone sends `hello` on a new connection.

**The right answer** is a `welcome` and a view of ten characters. NOTES.md allows `try_later` when there's too little memory for a view, but the report never had more than 50,010 characters, and the same data takes 7 MB after a restart. An adviser with no labels shouldn't be able to shut the stewards out, since one who can't sign in can't revoke or hide anything.

**What it did.** Each `hello` waited 30 s and got `{"type":"goodbye","reason":"try_later"}`. The steward's open connection was closed in the same way when she asked for a `preview`. With every connection closed for five minutes, the server still held 170 MB, and nobody could sign in. A restart ended it, and nothing was lost.

It also happened with 1 GB and 74 mixes of labels, and with 256 MB, 21 mixes, and five edits that pasted or deleted 300,000 letters. It didn't with 256 MB and 4 mixes, or with 1 GB and 72. With 512 MB and 31 mixes, pasting 900,000 letters, deleting them and pasting them again reset the writer's connection instead, with no `refused` or `goodbye`.

### For the owner to decide
README.md or NOTES.md allows each of these. I saw them all, and each could hurt someone.
1. **A preview can show a passage as hidden when the person can read it.** In the ticket's setup, Cy's preview of Bob is `Offer █ for █.` with an empty `clearance`, while Bob sees `Offer ⟦4bn⟧ for █.` Nothing warns Cy, who may conclude that the price is hidden from Bob. The ticket asks for Bob's own copy, but that would show Cy the price. This is the open question in NOTES.md.
2. **A start with the wrong clearances file undoes what the stewards did, even if that start fails.** Ann revoked Bob's `price`, which the file gives him, and granted it to Di. I started the server with a file that lacked them both, on a port that was in use, so it exited with 1. After a start with the right file, Bob could read the price again, and Di couldn't.
3. **Timing tells roughly how much is hidden.** Di's refusals took 0.08 ms with 10 or 1,000 hidden characters, 0.12 ms with 10,000, and 0.53 ms with 100,000.
4. **So does memory.** With 256 MB, Di's connection was reset when she deleted her two letters across five million hidden ones. In my run four million did that too, where README.md says `done`.
5. **A slow reader is sent words after they've been hidden.** Di had stopped reading when Ann typed a word in the open and then hid it. Di read on after the `hide` was `done`, and got the word.
6. **Late typing can miss the left edge of a passage.** In `Tax 9m.`, Ann inserts `is ` at 4 and hides `9m`. Bob, who has seen neither, types `1` at 4 to make `19m`. He's told `done`, and Di sees `Tax 1is █.` Two rules in NOTES.md meet here: typing at the edge goes inside, and the words that arrive later go first.

### What else I tried, with no bug found
- 72,000 random edits, grants, revokes and previews from 12 connections, many of them late, with kills and restarts. I checked screens, lists, previews and where each letter landed against a model of my own.
- Odd text, names and labels, the edges of positions and revisions, bad JSON, strangers, half a line, a half-closed socket, 70 s of silence, and odd clearances files.
- Four people typing through kills and shutdowns, and a slow steward revoking someone who was flooding her with changes.
- Each data file cut short or removed, a flipped bit, a data folder that's a link or is replaced in use, a second server, and a file that can't grow.
- Late deletions across 4,000 passages and past 9,900 keystrokes, each in under a second. Pasting, hiding, releasing and deleting 999,000 letters took under 2 s each with 65 mixes of labels. With 513 they took 10 to 12 s each, and 7 GB by the end.

## 2027-01-07, of fbc841e
The code is the same as in the review above, so I looked where that one didn't. I found one small bug, and nothing that loses data or shows a passage to someone without its label. Ann, Bob, Di and Ed have the labels that the ticket gives them, and Ann is the steward.

### Small bug: a slow client is reset, and not told `try_later`, when its labels change
**Input.** Run the server with `STET_MEMORY=256M`, and sign in Ann, Bob and Di.
1. Di signs in 120 more times, with 4 KB receive buffers, and doesn't read those connections. That's just to make memory short.
2. Di inserts 250,000 `😀` at 0, three times. Bob reads nothing meanwhile.
3. Ann revokes Bob's `price`, which is `done`. Bob starts reading.

**The right answer** is `{"type":"goodbye","reason":"try_later"}` after 30 s. NOTES.md says that with too little memory for a view, a connection whose labels change "is then closed with `try_later`". Bob does get that if he has read the three changes before step 3.

**What it did.** Bob read one `change`, and 30 s later his connection was reset with no `goodbye`. So his client can't tell a busy server from a broken network.

### For the owner to decide
I saw each of these. The first two differ from the lockout above in that a restart doesn't help for long, since the person can just do it again.
1. **One person can take every connection, and so keep the stewards out.** With 256 MB, Di, who has no labels, signed in 128 times and stayed silent. Each `hello` from Ann got `try_later` at once, still after two minutes, while Di could edit. Bob did the same, and a steward who can't sign in can't revoke his label. It took 512 connections with 1 GB, and 9,936 with no memory limit and 20,000 file descriptors. README.md gives no limit on connections, and there's none for each person. 300 silent strangers kept nobody out.
2. **So can reading slowly.** After steps 1 and 2 above, Di read 4 KB from each of her 120 connections every 2 s. For all of the 150 s that I tried, each `hello` from Ann waited 30 s and got `try_later`. It ended when Di disconnected, and if she reads nothing, it ends after a minute. 120 clients that kept up did no harm.
3. **Late typing between two new passages goes into whichever was hidden first.** In `Acme4bn`, Ann hides `4bn` under `price`, and then `Acme` under `names`. Ed, who has seen neither, types ` Ltd` after `Acme`. The report becomes `⟦Acme⟧⟦ Ltd4bn⟧`, so Bob, who lacks `names`, reads ` Ltd`. If Bob types it instead, it's `done` too, though NOTES.md has a `conflict` for typing at the edge of a new passage that the writer isn't cleared for. With the hides in the other order, Ed gets `⟦Acme Ltd⟧⟦4bn⟧`, and Bob a `conflict`.
4. **A late `hide` is `done` even if all of its text has gone.** In `Offer 4bn. Done.`, Di cuts the first sentence and pastes it at the end. Ann, who has seen neither edit, hides `4bn`. She's told `done`, the passage is empty, and Di sees `█Done. Offer 4bn.` Only Ann's screen tells her that the price is still in the open.

### More on the lockout in the review above
It doesn't need any deleting. With 256 MB and 62 mixes of labels, 15 people each typed 900,000 letters in a passage under their own label, and every edit was `done`. Ann's `hello` was then reset, though her view was 15 placeholders. With 128 MB, seven people were enough, and she got `try_later`. Both times a restart with the same limit ended it.

### What else I tried, with no bug found
- A slow disk, failed syncs, failed truncation and a full disk under nine requests at once, among them the same revoke twice, the same deletion twice and a preview, and then a kill or a recovery. Each `done` was kept, no `unavailable` request took effect, and the preview showed nothing unsaved. Six writers also typed through a disk that kept failing and recovering.
- Data from the last server before lists (bf93b87), after a shutdown and after a kill, with the clearances file in another order. Every view was the same, and the old server then refused the data and left it whole.
- 150,000 keystrokes, 15,000 sign-ins and 20,000 grants and revokes in one run. Memory stayed under 25 MB, and the data folder under 5 MB.
- Whether hidden or open typing moves the deadlines for half a line (30 s) or a trickled one (2 minutes). It doesn't. A 900 KB line sent slowly among others' changes landed in its passage, and a 4 MB view could be read at 30 KB a second.
- Lines of exactly 1 MiB and a byte more, with either line ending, names and labels of up to a million bytes in requests, and edits that were 9,950 keystrokes late (`done`) and 9,951 (`stale`).
- 120 sign-ins at once to a full view with 256 MB, and README.md's example as it's written.
- Large clearances files. 200 people with 500 labels each took 1 s to start. 1,000 with 1,000 each took 29 s the first time, and 3 s after that.

I didn't try setting the clock back, or the limit on wrong tokens, which doesn't apply to local addresses.
