# One Report, Several Redactions

A TCP server for editing one report together, where each person has different passages hidden from them. A hidden passage appears as one placeholder, and everyone edits in the positions of their own copy.

    ann (price, names)   Offer ⟦4bn⟧ for ⟦Acme⟧.
    bob (price)          Offer ⟦4bn⟧ for █.
    cy                   Offer █ for █.

## Running it
Build it with `stet build`. The clearances file lists the labels that each person may see, and TOKENS gives each a token, which should be random and at least 16 bytes long.

    echo '{"ann": ["price", "names"], "cy": []}' > tmp/people.json
    TOKENS=ann:ann-0123456789abcdef,cy:cy-0123456789abcdef \
      tmp/main --listen 127.0.0.1:7000 --clearances tmp/people.json --data tmp/data

In another bash shell, Ann writes a sentence and hides the price, and Cy then deletes all that he can see:

    exec 3<>/dev/tcp/127.0.0.1/7000 4<>/dev/tcp/127.0.0.1/7000
    say() { echo "$2" >&"$1"; timeout 0.5 cat <&"$1" | tee "tmp/heard$1"; }
    edit() { say "$1" "{$(grep -o '"revision":[0-9]*' "tmp/heard$1" | tail -1),$2}"; }
    say 3 '{"type":"hello","token":"ann-0123456789abcdef"}'
    edit 3 '"type":"insert","at":0,"text":"Offer 4bn."'
    edit 3 '"type":"hide","from":6,"to":9,"label":"price"'
    say 4 '{"type":"hello","token":"cy-0123456789abcdef"}'
    edit 4 '"type":"delete","from":0,"to":8'
    edit 3 '"type":"insert","at":10,"text":" cash"'

Cy is left with `█`. Ann's last edit was made before she saw his, and still lands in the passage, giving `⟦4bn cash⟧`.

Tokens and clearances are read at startup. The server doesn't encrypt tokens or text, so beyond one machine, put it behind a TLS or SSH tunnel. The data folder holds the whole report.

## The protocol
Each message is a JSON object on one line, and `type` says which it is.

A *view* is a text. A passage that you're cleared for lies between the marks `⟦` and `⟧`, and any other is one `█`. Passages may lie inside each other, and then it takes every label to see in. Positions count Unicode code points from 0, including marks and placeholders, and a range includes `from` but not `to`.

Anyone with a label may hide or release under it, even around a placeholder. The inner passage keeps its own label, so releasing the outer one shows it to those who have just that label.

| A client sends | Fields | To |
|-|-|-|
| `hello` | `token` | Sign in. It has to come first. |
| `insert` | `revision`, `at`, `text` | Type. Between a passage's marks, the words are part of it. |
| `delete` | `revision`, `from`, `to` | Delete a range's text. Marks and placeholders stay, so an emptied passage is still there. |
| `hide` | `revision`, `from`, `to`, `label` | Make a range a passage. To write a new secret, hide an empty range and type in it. |
| `release` | `revision`, `from`, `to` | Take the marks off a passage. The range is the passage with both marks. |

| The server sends | Fields | Meaning |
|-|-|-|
| `welcome` | `name`, `clearance` | You've signed in. |
| `view` | `revision`, `text`, `labels` | Your whole view, with the label of each `⟦` in order. It follows `welcome`, and is sent again if you fall too far behind. |
| `change` | `revision`, `splices` | Your view has changed, by anyone's edit, including your own. Apply the splices in order. Each replaces `delete` characters at `at` with `text`, and has `labels` as a view does. |
| `done` | `revision` | Your edit is on disk, and you've been sent whatever it changed. |
| `refused` | `revision`, `reason` | Your edit changed nothing. |
| `goodbye` | `reason` | The connection is closing, for `bad_request`, `bad_token`, `too_long`, `try_later` or `outcome_unknown`. |

**Keep the revision in the last message that you applied, answers included,** and name it in your next edit. Revisions belong to one connection. The first `view` has a random one below 2^48, and so does every `done` and `refused`, even if the edit changed nothing. An answer's revision stands for your view with every `view` and `change` before it applied. Each later `view` or `change` takes the next number.

An edit's positions are those of your view at the `revision` that it names, and the server moves it past any later changes. **Wait for each edit's answer before you send the next.** An edit that didn't wait can't name that answer's revision, so it's refused, even if nobody else is editing. If the connection ends before the answer, the edit may have been made, or may still be about to be. Sign in again and look before you repeat it, since edits have no ids to tell a repeat by.

| Refusal | Why |
|-|-|
| `stale` | The revision isn't that of your last answer or `view`, or of a `change` since, or it's too old. Only `not_cleared` comes before a wrong revision. |
| `conflict` | A change that you hadn't seen has made the edit unsafe. NOTES.md lists the cases. |
| `out_of_range` | A position is outside your view, or `from` is after `to`. |
| `reserved_character` | The text has `⟦`, `⟧` or `█` in it. |
| `not_cleared` | You don't have that label, or nobody does. It comes before any other reason. |
| `crosses_passage` | The range to hide has only one of a passage's marks. |
| `not_a_passage` | The range to release isn't exactly one passage that you can see. |
| `too_large` | An `insert` would leave your view with over 1,000,000 characters, counting marks and placeholders. No other edit is `too_large`, so you can hide in a view of any size. |
| `unavailable` | The server can't save anything just now. |

A line may be 1 MiB long. Each edit reads through the report once for each different clearance, which with four clearances and a million characters took about 17 ms. Other edits wait meanwhile. In a view of 130 million characters, hiding three took 1 s, and hiding them all took 20 s and 6 GB.

## What a reader can still tell
"Nothing sent" in SPEC.md means the bytes, and not when they're sent. On one machine, a reader with no labels could tell 1,000 hidden characters from 10,000 by timing refusals (0.05 ms and 0.08 ms), but not 10 from 1,000.

The whole report has no size limit, since reaching one would measure hidden text. But running out of disk or memory tells roughly how much is hidden: with 256 MB, deleting across five million hidden characters resets the connection, where four million is `done`.

## What's proved
The rules are numbered in NOTES.md. Most of the claims are on `State.apply`, which makes every edit, and hold however late the edit is. The proofs trust the store's tables, and are about calls that return, so they don't rule out a panic.

**Secrecy (rule 1)**
- A view shows a passage that you aren't cleared for as one placeholder, whatever its words or length. With every label, you see the whole report.
- Take two states in which you have the same view and the same feed of recent changes, whatever else differs. Both give you the same view and changes. Any edit of yours is accepted by both, or gets the same refusal from both, and they still look alike to you afterward (src/privacy.stet).
- The number for a `view` or a `change` is one more than the connection's last, however many changes it wasn't sent. An answer's is just the number that was drawn for it.
- Someone else's edit that leaves your view as it was leaves your revision and your feed as they were too.
- When an edit does change your view, your splices are worked out from just the part of it that you can see. Whatever it finds or does in a passage that stays hidden adds nothing to that part.
- Hiding under a name that isn't one of your labels is `not_cleared`, whether or not the label exists, and whatever the revision and range.
- A session reads and edits with the clearance of the person whose token was accepted, and no other. That has just the labels that the clearances file gave them, and a label never changes its name.

**Editing (rules 2 to 4, and 8)**
- No edit changes any text behind its writer's placeholders.
- Words that you type inside a passage on your screen make no difference to the view of anyone without that label, whatever has been hidden or released since.
- An accepted edit changes your view just as you asked. Typing lands between the same neighbors. Deleting takes just the letters that you chose, and no mark, placeholder or text that has been typed or released since. Hiding puts the label that you named around what's left of your range, and around nothing else that you had seen. Releasing takes one pair of marks off just the passage that you saw.
- A refused edit changes nothing. If it's on time, has no reserved character and can be saved, it's refused only for its positions, its label or, if it's typing, the size of your view. A late deletion is never a `conflict`, and nor is late typing or hiding if only letters have changed.
- However large your view is, a `hide` under one of your labels is accepted if its range is in the view and splits no passage, unless it's `stale` or a `conflict`, or can't be saved.

**Screens and saving (rules 5 and 6)**
- If you start from a view, then after any edits, the changes that are kept for you since then turn it into exactly your current view.
- The saved blocks hold exactly the edited report, and every change to the store leaves each passage with both of its marks.
- `done` is sent only after the store has returned from the edit.

**Waiting (rule 7)**
- Each answer's revision is drawn after its edit is read, and before the next edit is.
- Numbering an answer or a view leaves that number as the only one that an edit may name.
- An edit that names a number that it may not is `stale` or `not_cleared`, and never reaches the report.

## What's checked at run time
- At each `done`, that the client has been sent the edit's change, or a view with it in.
- At startup, that the report on the disk has both marks of each passage, and no block twice. The proofs about edits start from that.
- At each use of a feed, that it's the one for the reader's own clearance.

## What's only tested
- Rule 1 for the bytes on the wire. The proofs stop before the JSON, and don't follow two states through a restart or through someone else's visible edit. src/secrecy.tests plays random scenes in two worlds with different secrets and label names, and compares every byte that others are sent, with each random revision fixed at 0. It includes those cases, second views, dropped backlogs, and text that was written in the open and then hidden.
- That a session sends each change once and in order, with the right numbers and labels, and refuses an edit from another connection.
- Rule 7 from end to end: src/waiting.tests sends random edits right behind one another. That a revision can't be guessed rests on Stet's random numbers.
- Which other late edits are a `conflict`, and how far back a feed goes. Random edits from four clearances are also checked against the rules.
- Reading requests and tokens, and that the store keeps the report through crashes, power cuts and full disks.
- The built server with 40 clients, with a full view, and with eleven million characters, both hidden and in one view, in test/run.py.
