# One Report, Several Redactions

A TCP server for editing one report together, where each person has different passages hidden from them. A hidden passage appears as one placeholder, and everyone edits in the positions of their own copy.

    ann (price, names)   Offer ⟦4bn⟧ for ⟦Acme⟧.
    bob (price)          Offer ⟦4bn⟧ for █.
    cy                   Offer █ for █.

## Running it
Build it with `stet build`. The clearances file lists the labels that each person may see, and TOKENS gives each a token, which should be random and at least 16 bytes long.

    echo '{"ann": ["price", "names"], "cy": []}' > tmp/people.json
    TOKENS=ann:ann-0123456789abcdef,cy:cy-0123456789abcdef \
      tmp/main --listen 127.0.0.1:7000 --clearances tmp/people.json --data tmp/data --stewards ann

In another bash shell, Ann writes a sentence and hides the price, and Cy then deletes all that he can see:

    exec 3<>/dev/tcp/127.0.0.1/7000 4<>/dev/tcp/127.0.0.1/7000
    say() { echo "$2" >&"$1"; timeout 0.5 cat <&"$1" | tee "tmp/heard$1"; }
    edit() { say "$1" "{$(grep -o '"revision":[0-9]*' "tmp/heard$1" | tail -1),$2}"; }
    say 3 '{"type":"hello","token":"ann-0123456789abcdef"}'
    edit 3 '"type":"insert","at":0,"text":"Offer 4bn."'
    edit 3 '"type":"hide","from":6,"to":9,"label":"price"'
    say 4 '{"type":"hello","token":"cy-0123456789abcdef"}'
    edit 4 '"type":"delete","from":0,"to":8'
    edit 3 '"type":"insert","at":10,"text":" cash"'

Cy is left with `█`. Ann's last edit was made before she saw his, and still lands in the passage, giving `⟦4bn cash⟧`. She's a steward, so she can let him in, shut him out again, list who has seen prices, and check his copy:

    edit 3 '"type":"grant","name":"cy","label":"price"'
    say 3 '{"type":"revoke","name":"cy","label":"price"}'
    say 3 '{"type":"insiders","label":"price"}'
    say 3 '{"type":"preview","name":"cy"}'

Tokens, stewards and the clearances file are read at startup. The server doesn't encrypt tokens or text, so beyond one machine, put it behind a TLS or SSH tunnel. The data folder holds the whole report.

## The protocol
Each message is a JSON object on one line, and `type` says which it is.

A *view* is a text. A passage that you're cleared for lies between the marks `⟦` and `⟧`, and any other is one `█`. Passages may lie inside each other, and then it takes every label to see in. Positions count Unicode code points from 0, including marks and placeholders, and a range includes `from` but not `to`.

Anyone with a label may hide or release under it, even around a placeholder. The inner passage keeps its own label, so releasing the outer one shows it to those who have just that label.

**A hide covers only its range,** and no copy of those words elsewhere in the report.

| A client sends | Fields | To |
|-|-|-|
| `hello` | `token` | Sign in. It has to come first. |
| `insert` | `revision`, `at`, `text` | Type. Between a passage's marks, the words are part of it. |
| `delete` | `revision`, `from`, `to` | Delete a range's text. Marks and placeholders stay, so an emptied passage is still there. |
| `hide` | `revision`, `from`, `to`, `label` | Make a range a passage. To write a new secret, hide an empty range and type in it. |
| `release` | `revision`, `from`, `to` | Take the marks off a passage. The range is the passage with both marks. |
| `grant` | `revision`, `name`, `label` | Give that person the label. |
| `revoke` | `name`, `label` | Take it away, even if the clearances file gave it. |
| `insiders` | `label` | Get the label's insider list. |
| `preview` | `name` | See the report as that person does. |

| The server sends | Fields | Meaning |
|-|-|-|
| `welcome` | `name`, `clearance` | You've signed in, or your labels have changed. |
| `view` | `revision`, `text`, `labels` | Your whole view, with the label of each `⟦` in order. It follows `welcome`, and is sent again if you fall too far behind. |
| `change` | `revision`, `splices` | Your view has changed, by anyone's edit, including your own. Apply the splices in order. Each replaces `delete` characters at `at` with `text`, and has `labels` as a view does. |
| `insiders` | `label`, `rows` | The list that you asked for. Its `done` follows. |
| `preview` | `name`, `clearance`, `text`, `labels` | That person's labels, as in a `welcome`, and their copy, as in a `view`, but for any label that you lack. Its `done` follows. |
| `done` | `revision` | Your edit, grant or revoke is on disk, and you've been sent whatever it changed. |
| `refused` | `revision`, `reason` | Your request changed nothing. |
| `goodbye` | `reason` | The connection is closing, for `bad_request`, `bad_token`, `too_long`, `too_many_connections`, `try_later` or `outcome_unknown`. |

**Keep the revision in the last message that you applied, answers included,** and name it in your next edit. Revisions belong to one connection. The first `view` has a random one below 2^48, and so does every `done` and `refused`, even if the edit changed nothing. An answer's revision stands for your view with every `view` and `change` before it applied. Each later `view` or `change` takes the next number.

An edit's positions are those of your view at the `revision` that it names, and the server moves it past any later changes. **Wait for each edit's answer before you send the next.** An edit that didn't wait can't name that answer's revision, so it's refused, even if nobody else is editing. If the connection ends before the answer, the edit may have been made, or may still be about to be. Sign in again and look before you repeat it, since edits have no ids to tell a repeat by.

| Refusal | Why |
|-|-|
| `stale` | The revision isn't that of your last answer or `view`, or of a `change` since, or it's too old, or your labels have changed since. Only `not_cleared` comes before a wrong revision. |
| `conflict` | A change that you hadn't seen has made the edit unsafe. NOTES.md lists the cases. |
| `out_of_range` | A position is outside your view, or `from` is after `to`. |
| `reserved_character` | The text has `⟦`, `⟧` or `█` in it. |
| `not_cleared` | You don't have that label, or nobody does. It comes before any other reason. |
| `crosses_passage` | The range to hide has only one of a passage's marks. |
| `not_a_passage` | The range to release isn't exactly one passage that you can see. |
| `too_large` | An `insert` would leave your view with over 1,000,000 characters, counting marks and placeholders. No other edit is `too_large`, so you can hide in a view of any size. |
| `not_allowed` | You aren't a steward, or you're revoking your own label. |
| `no_such_person` | The clearances file doesn't list the name. |
| `unavailable` | The server can't save anything just now. |

A line may be 1 MiB long. Each edit reads through the report once for each different clearance that someone has now, which with four clearances and a million characters took about 17 ms. Other edits wait meanwhile. In a view of 130 million characters, hiding three took 1 s, and hiding them all took 20 s and 6 GB.

## Stewards and insider lists
`--stewards ann,cy` names the people who may send `grant`, `revoke` and `insiders`, each for just the labels that they have at the time. Without it, nobody may. If a name isn't in the clearances file, the server exits with 2.

These requests are answered as edits are. The refusals come in the order `not_cleared`, `stale`, `not_allowed`, `no_such_person`, `unavailable`, and only a `grant` can be `stale`. Granting a label that someone has, or revoking one that they lack, is `done` and changes nothing.

When your labels change, each of your connections is sent a new `welcome` and a whole `view`, and nobody else is told. Changes close together may bring just one such pair. An edit or `grant` from an earlier screen that hadn't been saved by then is `stale`, unless it's `not_cleared`.

A list has a row for each unbroken period for which someone had the label: `name`, `from`, `granted_by`, `until` and `revoked_by`. The last two are null while it lasts. Times are in UTC, as `2027-01-06T09:30:00Z`. Rows are in the order in which they began, and those from one start are in order of name.

All of this survives a restart. At each start, a label that the clearances file newly gives someone is granted, one that it no longer gives them is revoked, and someone whom it no longer lists loses every label. Those changes have the time of that start, and null for who made them. All else stays as the stewards left it, so **the file doesn't show who has a label now.** A start that exits without listening changes no label or list, and its file isn't the one that the next start compares with.

**Leaving someone out of the file and putting them back undoes their grants and revokes.** They return with just what the file gives them, even a label that a steward had revoked. So check the file before a start.

A report from before there were lists starts as though the last file had been empty, and the older server can't open it after that.

With 200,000 people on one list, a grant or a revoke took 0.1 s, and the list 1 s.

## Previews
A steward may `preview` anyone in the clearances file, including themselves and people who aren't signed in or have no token. It takes in every edit, grant and revoke that was confirmed before it was asked for. It's sent once, whatever its size, and isn't kept up to date, and your edits still use the positions of your own view. The answer has a fresh revision, and the refusals are `not_allowed` and then `no_such_person`.

**A preview uses just the labels that you both have.** If they have one that you lack, it's left out of `clearance`, its passages are placeholders, and nothing tells you so. So a passage that's hidden from you is hidden in every preview, even if that person can read it. To check the whole of someone's copy, ask a steward who has no placeholder in their own view.

A preview costs about as much as signing in. One of 60 million characters took 1.2 s.

## Connections
**A person may have eight connections at once.** A further `hello` with their token gets just a `goodbye` for `too_many_connections`, and their others carry on. One that has ended no longer counts, though one whose client has vanished without closing it counts until TCP notices.

The server's limit on all connections is one for each 2 MB of its memory limit, so 128 with 256 MB and 512 with 1 GB. It's also a little under half of its limit on file descriptors. Past that, a new client takes the place of one that hasn't begun to sign in, or else gets `try_later`. Sixteen people with eight connections each can fill a server with 256 MB, so allow 16 MB for each person.

**Only the team should be able to reach the port.** Anyone who can reach it can keep others out, by flooding it with connections that aren't signed in.

## Memory
`STET_MEMORY=256M` gives the server a limit, which is otherwise the machine's memory. For late edits and slow clients, it keeps the recent changes to the view of each mix of labels, at up to about 16 MB a mix. They include deleted text, so they're only given part of what's free: with a small report, about a sixth of the limit in all, and less as the report grows.

**When memory is short, an edit can be `stale` sooner, and a client that's behind can be sent a new `view` sooner.** A change that's too large to keep at all reaches even the clients that are up to date as a `view`. A mix of labels whose changes are within an even share of that memory loses none of them.

With too little memory for a view, any connection that needs one waits 30 seconds and is closed with `try_later`, even a writer's or a steward's. That has happened with 256 MB and 120 stalled connections. A client that was slow to read can be reset instead, with no `goodbye`.

## What a reader can still tell
"Nothing sent" in SPEC.md means the bytes, and not when they're sent. On one machine, a reader with no labels could tell 1,000 hidden characters from 10,000 by timing refusals (0.05 ms and 0.08 ms), but not 10 from 1,000.

The whole report has no size limit, since reaching one would measure hidden text. But running out of disk or memory tells roughly how much is hidden: with 256 MB, deleting across five million hidden characters resets the connection, where four million is `done`.

So does an early `stale` or `view`. When memory is short, a reader who tests how many changes are kept for them can tell roughly how much is hidden, that hidden text is being typed or deleted, and roughly how many mixes of labels people have. It doesn't tell them any words, or any label's name. With enough memory it tells nothing.

## What's proved
The rules are numbered in NOTES.md. Those about edits hold however late the edit is. All the proofs share two gaps:
- They're about the code that decides each edit, order and view. That a connection hands your request to that code as you sent it, and sends you the result, is only tested, except where a line below says more.
- They trust the store, and don't rule out a panic or running out of memory. A report that's too large for the memory can close a connection, or keep everyone from signing in.

**Secrecy (rule 1)**
- A view shows a passage that you aren't cleared for as one placeholder, whatever its words or length. With every label, you see the whole report.
- If two reports give you the same view and the same recent changes, no edit of yours tells them apart. Both accept it or both refuse it for the same reason, and your views still match afterward. So do your recent changes, if they fit in your share of the memory in both (src/privacy.stet).
- Someone else's edit that leaves your view as it was adds no change for you, and doesn't move your revision. It drops none of your recent changes either, if they fit in your share of the memory. Here that's reckoned at 8 bytes for each character and 1,600 for each splice.
- When an edit does change your view, your splices are worked out from just the part of it that you can see. They don't depend on what's in a passage that stays hidden.
- The number for a `view` or a `change` is one more than the connection's last, however many changes it wasn't sent. An answer's number is drawn afresh.
- Hiding under a name that isn't one of your labels is `not_cleared`, whether or not the label exists, and whatever the revision and range.
- A connection reads and edits as the person whose token was accepted, and no other. A label never changes its name.

**Editing (rules 2 to 4, and 8)**
- No edit changes any text behind its writer's placeholders.
- Words that you type inside a passage on your screen make no difference to the view of anyone without that label, whatever has been hidden or released since.
- An accepted edit changes your view just as you asked:
  - Typing lands between the same neighbors.
  - Deleting takes just the letters that you chose, and no mark, placeholder or text that has been typed or released since.
  - Hiding puts the label that you named around every character that you chose, and around nothing else that you had seen.
  - Releasing takes one pair of marks off just the passage that you saw.
- A refused edit changes nothing.
- An edit to your current view that has no reserved character and can be saved is refused only for its positions, its label or, if it's typing, the size of your view.
- A late deletion is never a `conflict`, and nor is late typing if only letters have changed. Nor is late hiding then, unless a letter that you chose has gone.
- However large your view is, a `hide` under one of your labels is accepted if its range is in the view and splits no passage, unless it's `stale` or a `conflict`, or can't be saved.

**Screens and saving (rules 5 and 6)**
- After any edits, the changes since your view turn it into exactly your current view, as long as the server still keeps them all.
- The store is given exactly the edited report, and every change to it leaves each passage with both of its marks.
- A connection sends `done` for an edit, grant or revoke only after the store has accepted a change from it.

**Waiting (rule 7)**
- A connection draws each answer's revision after it reads the request, and before it reads the next.
- Once an answer or a view has its number, no earlier revision can be used.
- An edit that names a revision that can't be used is `stale` or `not_cleared`, and never reaches the report.

**Labels and lists (rules 9 to 11)**
- Each view and each batch of changes is read with just the labels that you have at that moment.
- Each edit is made with just the labels that you have as it's saved. It's `stale` or `not_cleared` if they've changed since your last `view`. That the new `view` makes edits from older screens `stale` is only tested.
- A grant, a revoke or a list succeeds only for a steward who has the label at that moment, and they still have it afterward. Anyone who lacks it gets `not_cleared`, whether or not it exists and whoever has it.
- A grant or a revoke sets just that label of that person, or changes no label or list if it was set already.
- A steward who has a label is always allowed to revoke it from someone else in the file, whatever has been typed. The revoke still has to be saved.
- A label's list has one open row for each person who has the label, and none for anyone else. No row is lost or moved, and none changes except to end once. The lists aren't checked again when they're read from the disk.
- A start changes just the labels that have changed in the file, and takes all from those who have left it.

**Previews (rules 12 and 13, with 1 and 9 to 11)**
- A steward is allowed a preview of anyone in the file, and gets `no_such_person` for any other name. Someone who isn't a steward gets `not_allowed`.
- A preview has just the labels that you both have as it's read, and nothing that's hidden from either of you. If you have all of the person's labels, it's exactly their copy. If not, **they may be able to read what it shows as hidden.**
- A preview or its refusal tells you nothing beyond your own view, whether the name is in the file, and which of your own labels that person has (src/privacy.stet).
- A connection asks for a preview as its own person, and as a steward only if they are one. It builds the message from that preview, and saves nothing to do so.

**Connections (rule 16)**
- A connection only signs in after it has been given one of its person's places, and it's refused one just when that person's are all taken.

## What's checked at run time
- At each edit's `done`, that the client has been sent its change, or a view with it in, unless they've had a new view since for a change of labels.
- At startup, that the report on the disk has both marks of each passage, and no block twice. The proofs about edits start from that.
- Each time that recent changes are read, that they're the ones kept for the reader's own labels.

## What's only tested
- Rule 1 for the bytes on the wire. The proofs stop before the JSON, and don't follow two states through a restart or through someone else's visible edit. src/secrecy.tests plays random scenes in two worlds with different secrets and label names, and compares every byte that others are sent, with each random revision fixed at 0. It includes those cases, second views, dropped backlogs, and text that was written in the open and then hidden. The worlds also differ in who has the secret label, and the others grant, revoke and ask for lists and previews, which tests rule 11. The times in lists aren't compared.
- That a session sends each change once and in order, with the right numbers and labels, and refuses an edit from another connection.
- Rule 7 from end to end: src/waiting.tests sends random edits right behind one another. That a revision can't be guessed rests on Stet's random numbers.
- The second half of rule 3, and that late typing at the edge of newly hidden text goes inside it: src/model.tests checks typing at every cursor of random reports against a plain model.
- Which other late edits are a `conflict`, and how long changes are kept. Random edits from four clearances are also checked against the rules.
- That a change of labels reaches each of that person's screens and nobody else's, that requests aren't `stale` while labels stay the same, and the order of a steward's other refusals.
- The times and stewards in a list's rows, their order, and that the list that's sent has them all, and none from another label's list. src/insiders.tests checks random histories against a plain model.
- That a preview takes in all that was confirmed and nothing that's still being saved, that its message is sent once with the right label names, and that nobody else is sent anything. Random previews are also checked against a plain model.
- Rule 14: src/starts.tests makes starts fail in three ways, with random files.
- Rule 15, and how much memory the recent changes are given and take. test/memory.py pastes and deletes up to a million letters in the built server, with 128 MB to 1 GB and up to 128 mixes of labels.
- That each person has eight places, that a connection keeps its place until it ends and then gives it back, however it ends, and that one person's connections leave enough memory for others to sign in (src/connections.tests and test/connections.py).
- Reading requests, tokens and stewards, and that the store keeps the report, labels and lists through crashes, power cuts and full disks.
- The built server with 40 clients, with a full view, and with eleven million characters, both hidden and in one view, in test/run.py. That also has previews of those views, revokes under load, 2,500 labels, and a report saved before there were lists.
