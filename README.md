# One Report, Several Redactions

This is a TCP server on which an acquirer's lawyers and advisers write one takeover report together, though only some of them may see its prices and names. A sensitive passage is put under a *label*, such as `price`. Anyone who lacks that label sees one placeholder in its place, and everyone edits in the positions of their own copy, which is called their *view*.

    Ann (price, names)   Offer ⟦4bn⟧ for ⟦Acme⟧.
    Bob (price)          Offer ⟦4bn⟧ for █.
    Di (no labels)       Offer █ for █.

People called *stewards* can grant and revoke labels, list who has had each one, and preview someone else's view.

## Running it
The server needs a clearances file, which gives each person's labels, and a token for each person, which should be random and at least 16 bytes long. It reads those and the stewards' names when it starts. These commands build it and start it with an empty report:

    stet build
    echo '{"ann": ["price", "names"], "di": []}' > tmp/people.json
    TOKENS=ann:ann-0123456789abcdef,di:di-0123456789abcdef \
      tmp/main --listen 127.0.0.1:7000 --clearances tmp/people.json --data tmp/data --stewards ann

In a second bash shell in the same folder, open two connections. `say` sends a line and prints the replies, and `edit` adds the last revision that the connection was sent.

    exec {ann}<>/dev/tcp/127.0.0.1/7000 {di}<>/dev/tcp/127.0.0.1/7000
    say() { echo "$2" >&"$1"; timeout 0.5 cat <&"$1" | tee "tmp/heard$1"; }
    edit() { say "$1" "{$(grep -o '"revision":[0-9]*' "tmp/heard$1" | tail -1),$2}"; }
    say $ann '{"type":"hello","token":"ann-0123456789abcdef"}'
    edit $ann '"type":"insert","at":0,"text":"Offer 4bn."'
    edit $ann '"type":"hide","from":6,"to":9,"label":"price"'
    say $di '{"type":"hello","token":"di-0123456789abcdef"}'

Ann has written a sentence and hidden its price, so Di is sent `Offer █.` Next, Di deletes all that she can see, and Ann types after the price without having seen that:

    edit $di '"type":"delete","from":0,"to":8'
    edit $ann '"type":"insert","at":10,"text":" cash"'
    say $ann '{"type":"preview","name":"ann"}'
    say $ann '{"type":"preview","name":"di"}'

The previews show `⟦4bn cash⟧` for Ann and `█` for Di. The price has survived, and the new word is hidden with it.

**Only the team should be able to reach the port.** Anyone who can reach it can keep others out, by flooding it with connections that aren't signed in. **Tokens and text aren't encrypted,** so beyond one machine, use a TLS or SSH tunnel. The data folder holds the whole report, hidden passages included.

## What's proved
The numbers are those of the rules in NOTES.md. The proofs cover the code that decides each edit, order and view, however late an edit is. They trust the store, and don't rule out a panic or running out of memory.

- **Secrecy (1).** A passage that you aren't cleared for is one placeholder, whatever it holds, and with every label you see the whole report. If your edit can be saved, whether it's refused and why depend only on your labels, your view and its recent changes. The changes that you're sent don't depend on a passage that stays hidden, and an edit that you can't see adds no change for you and doesn't move your revision. Which recent changes are kept for you doesn't depend on hidden text either, while they fit in an even share of the memory. A connection acts only as the person whose token it gave.
- **Hidden text (2, 3).** No edit changes the text behind its writer's placeholders. Words that you type inside a passage on your screen make no difference to the view of anyone without its label, whatever has been hidden or released since.
- **Editing (4, 8).** A refused edit changes nothing, and an accepted one does just what you asked. Typing lands between the same neighbors. Deleting takes just the letters that you chose, and none that was typed or released since. Hiding covers all that you chose and nothing else that you had seen. Releasing opens just the passage that you saw. An edit to your current view that can be saved is refused only for its positions, its label, a reserved character or, if it's typing, the size of your view. That size never stops a hide, even a late one. A late deletion is never a `conflict`. If only letters have changed, nor is late typing, or a late hide whose letters are all still there.
- **Screens and saving (5, 6).** The changes since your view turn it into exactly your current view, if they're all still kept. The store is given exactly the edited report, with both marks of every passage. An edit, grant or revoke is `done` only after the store has accepted a change.
- **Waiting (7).** Each answer's revision is drawn after its request is read, and makes every earlier one unusable. An edit that names an unusable revision never reaches the report.
- **Labels (9, 11).** You read and edit with just the labels that you have at that moment, and an edit is refused if they've changed since your last `view`. Only a steward who has a label can grant, revoke or list it. A grant or revoke changes just that label of that person, and the steward keeps it. Nothing that's typed takes away a steward's right to revoke. A label that you lack is `not_cleared`, whether or not it exists and whoever has it, and no label ever changes its name.
- **Lists and starts (10).** A label's list has one open row for each person who has the label, and none for anyone else. No row is lost, moved or changed, except to end once. A start changes just the labels that have changed in the file, and takes all from those who have left it.
- **Previews (12, 13).** A steward may preview anyone in the file, and nobody else may. A preview saves nothing, and has just the labels that you both have, so it's exactly their view if you have all of theirs. It tells you nothing beyond your own view, whether the name is in the file, and which of your labels that person has.
- **Connections (16).** A connection signs in only with one of its person's places, and is refused one just when those are all taken.

Three things are checked at run time instead. A writer has been sent their edit before its `done`, unless their labels have changed. Recent changes are read only for the reader's own labels. The saved report is whole at startup, though the saved lists aren't checked again.

## What's only tested
- **The wire.** The proofs stop before the JSON. Tests check that lines, tokens and stewards are read rightly, that a connection passes on each request as you sent it, and that it sends each message once, in order, to the right people. They also check that older screens are `stale` after a change of labels, that an edit from another connection is refused, and the order of refusals.
- **Secrecy from end to end (1, 11).** src/secrecy.tests plays random scenes, with restarts and others' edits, in two worlds whose secrets and labels differ. It compares every byte that outsiders are sent, apart from random revisions and times.
- **Late edits (3, 7).** That late typing goes inside a passage that has hidden its neighbor is checked against a model, at every cursor of random reports. Which other edits are a `conflict` is only tested, and so is sending an edit right behind another. That a revision can't be guessed rests on Stet's random numbers.
- **Lists and previews.** Tests check the times, stewards and order of a list's rows, that a list is sent whole and alone, and that a preview has all that was confirmed and nothing unsaved.
- **Failures (6, 14).** Simulations cover crashes, power cuts, full disks and starts that fail.
- **Limits (15, 16).** Tests check how long changes are kept, how much memory they take, and that each person has eight places and gets each back. The scripts in test/ run the built server with little memory, 40 clients, eleven million characters, 2,500 labels and an older data folder.

`stet prove --thorough` runs the proofs, and `stet test --thorough --scripts` runs the tests.

## The protocol
Each message is a JSON object on one line of at most 1 MiB, and `type` says which it is. NOTES.md has the timeouts and the finer rules.

In a view, a passage that you're cleared for lies between the marks `⟦` and `⟧`, and any other is one `█`. Positions count Unicode code points from 0, including marks and placeholders, and a range includes `from` but not `to`.

Anyone with a label may hide or release under it, even around a placeholder. A passage inside another takes both labels to see, and keeps its own when the outer one is released. **A hide covers only its range,** and no copy of those words elsewhere in the report.

| A client sends | Fields | To |
|-|-|-|
| `hello` | `token` | Sign in. It has to come first. |
| `insert` | `revision`, `at`, `text` | Type. Between a passage's marks, the words are part of it. |
| `delete` | `revision`, `from`, `to` | Delete a range's text. Marks and placeholders stay, so an emptied passage is still there. |
| `hide` | `revision`, `from`, `to`, `label` | Make a range a passage. To write a new secret, hide an empty range and type in it. |
| `release` | `revision`, `from`, `to` | Take the marks off a passage. The range is the passage with both marks. |
| `grant` | `revision`, `name`, `label` | Give that person the label. |
| `revoke` | `name`, `label` | Take it away, even if the clearances file gave it. |
| `insiders` | `label` | Get the label's insider list. |
| `preview` | `name` | See the report as that person does. |

| The server sends | Fields | Meaning |
|-|-|-|
| `welcome` | `name`, `clearance` | You've signed in, or your labels have changed. |
| `view` | `revision`, `text`, `labels` | This is your whole view, with the label of each `⟦` in order. It follows `welcome`, and is sent again if you fall too far behind. |
| `change` | `revision`, `splices` | Your view has changed, by your edit or anyone's. Apply the splices in order. Each replaces `delete` characters at `at` with `text`, and has `labels` as a view does. |
| `insiders` | `label`, `rows` | This is the list that you asked for. Its `done` follows. |
| `preview` | `name`, `clearance`, `text`, `labels` | This is the preview, with fields as in `welcome` and `view`. Its `done` follows. |
| `done` | `revision` | Your request has been carried out. Anything that it changed is on disk, and you've been sent any change to your view. |
| `refused` | `revision`, `reason` | Your request changed nothing. |
| `goodbye` | `reason` | The connection is closing, for `bad_request`, `bad_token`, `too_long`, `too_many_connections`, `try_later` or `outcome_unknown`. |

### Revisions
**Keep the revision in the last message that you applied, answers included,** and name it in your next edit. The edit's positions are those of your view at that revision, and the server moves it past any later changes.

Revisions belong to one connection. The first `view` has a random one below 2^48, and so does every `done` and `refused`, where it stands for your view with all earlier messages applied. Each later `view` or `change` takes the next number.

**Wait for each edit's answer before you send the next,** or the next is refused, even if nobody else is editing. If the connection ends before the answer, the edit may have been made, or may still be about to be. Sign in again and look before you repeat it, since edits have no ids.

### Refusals
| Reason | Why |
|-|-|
| `not_cleared` | You don't have that label, or nobody does. It comes before any other reason. |
| `stale` | The revision isn't that of your last answer or `view`, or of a `change` since, or it's too old, or your labels have changed since. Only `not_cleared` comes before a wrong revision. |
| `conflict` | A change that you hadn't seen has made the edit unsafe. NOTES.md lists the cases. |
| `out_of_range` | A position is outside your view, or `from` is after `to`. |
| `reserved_character` | The text has `⟦`, `⟧` or `█` in it. |
| `crosses_passage` | The range to hide has only one of a passage's marks. |
| `not_a_passage` | The range to release isn't exactly one passage that you can see. |
| `too_large` | An `insert` would leave your view with over 1,000,000 characters, counting marks and placeholders. |
| `not_allowed` | You aren't a steward, or you're revoking your own label. |
| `no_such_person` | The clearances file doesn't list the name. |
| `unavailable` | The server can't save anything just now. |

A steward's request gets the first of these that applies, and of those requests only a `grant` can be `stale`.

### Stewards
`--stewards ann,cy` names the people who may send `grant`, `revoke`, `insiders` and `preview`, each for just the labels that they have at the time. Without it, nobody may. If a name isn't in the clearances file, the server exits with 2. Granting a label that someone has, or revoking one that they lack, is `done` and changes nothing.

When your labels change, each of your connections is sent a new `welcome` and `view`, and nobody else is told. Changes close together may bring just one such pair.

An insider list has a row for each unbroken period for which someone had the label, with `name`, `from`, `granted_by`, `until` and `revoked_by`. The last two are null while it lasts. Times are in UTC, as in `2027-01-06T09:30:00Z`. Rows are in the order in which they began, and those from one start are in order of name.

A preview may name anyone in the file, even you or someone with no token. It takes in all that was confirmed before you asked. It's sent once, whatever its size, and your edits still use the positions of your own view.

**A preview can show a passage as hidden though that person can read it.** Any label that you lack is left out, and nothing tells you so. To check the whole of someone's view, ask a steward who has no placeholder in their own.

### Restarts
Labels and lists survive a restart. A start grants each label that the clearances file newly gives someone, and revokes each that it no longer gives them, with null for who did it. All else stays as the stewards left it, so **the file doesn't show who has a label now.** The file of a start that exits without listening is ignored.

**Leaving someone out of the file and putting them back undoes their grants and revokes.** They return with just what the file gives them, even a label that a steward had revoked. So check the file before a start.

A report from before there were lists starts as though the last file had been empty, and the older server can't open it after that.

## Limits
### Connections
**A person may have eight connections at once.** A further `hello` gets just a `goodbye` for `too_many_connections`, and their others carry on. A connection whose client has vanished counts until TCP notices.

In all, the server has one place for each 2 MB of its memory limit, so allow 16 MB for each person. It never has more than a little under half of its limit on file descriptors. Past that, a new client takes the place of one that hasn't begun to sign in, or else gets `try_later`.

### Memory
`STET_MEMORY=256M` gives the server a limit, which is otherwise the machine's memory. For late edits and slow clients, it keeps up to about 16 MB of recent changes for each mix of labels. Together those get about a sixth of the limit, and less as the report grows.

**When memory is short, an edit or a grant can be `stale` sooner, and a client can be sent a new `view` sooner.** A change that's too large to keep reaches even an up-to-date client as a `view`. A mix of labels whose changes are within an even share of that memory loses none of them.

**With too little memory for a view, any connection that needs one waits 30 seconds and is closed with `try_later`,** even a writer's or a steward's. That has happened with 256 MB and 120 stalled connections. A client that was slow to read can be reset instead, with no `goodbye`. A report that's too large for the memory can close a connection, or keep everyone from signing in.

### Speed
Each edit reads through the report once for each mix of labels, and other edits wait meanwhile. With four mixes and a million characters, that took about 17 ms. In a view of 130 million characters, hiding three took 1 s, and hiding them all took 20 s and 6 GB. A preview of 60 million took 1.2 s. With 200,000 people on one list, a grant or a revoke took 0.1 s, and the list took 1 s.

### What a reader can still tell
Secrecy covers the bytes that are sent, and not when they're sent. On one machine, a reader with no labels could tell 1,000 hidden characters from 10,000 by timing refusals, but not 10 from 1,000.

The whole report has no size limit, since reaching one would measure hidden text. But running out of disk or memory tells roughly how much is hidden. With 256 MB, deleting across five million hidden characters resets the connection.

When memory is short, an early `stale` or `view` also tells roughly how much is hidden, that hidden text is being typed or deleted, and roughly how many mixes of labels there are. It never tells any words, or a label's name.
