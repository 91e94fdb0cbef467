# One Report, Several Redactions

A TCP server for editing one report together, where each person has different passages hidden from them. A hidden passage appears as one placeholder, and everyone edits in the positions of their own copy.

    ann (price, names)   Offer ⟦4bn⟧ for ⟦Acme⟧.
    bob (price)          Offer ⟦4bn⟧ for █.
    cy                   Offer █ for █.

## Running it
Build it with `stet build`. The clearances file lists the labels that each person may see, and TOKENS gives each a token, which should be random and at least 16 bytes long.

    echo '{"ann": ["price", "names"], "cy": []}' > tmp/people.json
    TOKENS=ann:ann-0123456789abcdef,cy:cy-0123456789abcdef \
      tmp/main --listen 127.0.0.1:7000 --clearances tmp/people.json --data tmp/data

In another bash shell, Ann writes a sentence and hides the price, and Cy then deletes all that he can see:

    exec 3<>/dev/tcp/127.0.0.1/7000 4<>/dev/tcp/127.0.0.1/7000
    say() { echo "$2" >&"$1"; timeout 0.5 cat <&"$1"; }
    say 3 '{"type":"hello","token":"ann-0123456789abcdef"}'
    say 3 '{"type":"insert","revision":0,"at":0,"text":"Offer 4bn."}'
    say 3 '{"type":"hide","revision":1,"from":6,"to":9,"label":"price"}'
    say 4 '{"type":"hello","token":"cy-0123456789abcdef"}'
    say 4 '{"type":"delete","revision":2,"from":0,"to":8}'
    say 3 '{"type":"insert","revision":2,"at":10,"text":" cash"}'

Cy is left with `█`. Ann's last edit was made before she saw his, and still lands in the passage, giving `⟦4bn cash⟧`.

Tokens and clearances are read at startup. Nothing is encrypted, so beyond one machine, put the server behind a TLS or SSH tunnel. The data folder holds the whole report.

## The protocol
Each message is a JSON object on one line, and `type` says which it is.

A *view* is a text. A passage that you're cleared for lies between the marks `⟦` and `⟧`, and any other is one `█`. Passages may lie inside each other, and then it takes every label to see in. Positions count Unicode code points from 0, including marks and placeholders, and a range includes `from` but not `to`.

| A client sends | Fields | To |
|-|-|-|
| `hello` | `token` | Sign in. It has to come first. |
| `insert` | `revision`, `at`, `text` | Type. Between a passage's marks, the words are part of it. |
| `delete` | `revision`, `from`, `to` | Delete a range's text. Marks and placeholders stay, so an emptied passage is still there. |
| `hide` | `revision`, `from`, `to`, `label` | Make a range a passage. To write a new secret, hide an empty range and type in it. |
| `release` | `revision`, `from`, `to` | Take the marks off a passage. The range is the passage with both marks. |

| The server sends | Fields | Meaning |
|-|-|-|
| `welcome` | `name`, `clearance` | You've signed in. |
| `view` | `revision`, `text`, `labels` | Your whole view, with the label of each `⟦` in order. It follows `welcome`, and is sent again if you fall too far behind. |
| `change` | `revision`, `splices` | Your view has changed, by anyone's edit, including your own. Apply the splices in order. Each replaces `delete` characters at `at` with `text`, and has `labels` as a view does. |
| `done` | `revision` | Your edit is on disk, and is in that revision, which you've been brought up to. |
| `refused` | `revision`, `reason` | Your edit changed nothing. |
| `goodbye` | `reason` | The connection is closing, for `bad_request`, `bad_token`, `too_long`, `try_later` or `outcome_unknown`. |

An edit's positions are those of your view at the `revision` that it names, and the server moves it past any later changes. **Wait for each edit's answer before you send the next,** and name that answer's revision or a later one. If the connection ends before the answer, the edit may have been made, or may still be about to be. Sign in again and look before you repeat it, since edits have no ids to tell a repeat by.

| Refusal | Why |
|-|-|
| `stale` | The revision is from before your last answer or `view`, or is too old, or hasn't been sent to you. |
| `conflict` | A change that you hadn't seen has made the edit unsafe. NOTES.md lists the cases. |
| `out_of_range` | A position is outside your view, or `from` is after `to`. |
| `reserved_character` | The text has `⟦`, `⟧` or `█` in it. |
| `not_cleared` | You don't have that label, or nobody does. It comes before any other reason. |
| `crosses_passage` | The range to hide has only one of a passage's marks. |
| `not_a_passage` | The range to release isn't exactly one passage that you can see. |
| `too_large` | The edit would take your view over 1,000,000 characters. |
| `unavailable` | The server can't save anything just now. |

A line may be 1 MiB long. Each edit reads through the report once for each different clearance, which with four clearances and a million characters took about 17 ms.

## What's proved
These are about the functions that work out views and translate edits.
- A view shows a passage that you aren't cleared for as one placeholder, whatever its words or length. With every label, you see the whole report.
- The change that's worked out for you turns your old view into exactly your new one, and is empty exactly when your view stays the same.
- No edit changes any text behind its writer's placeholders, or leaves a passage without one of its marks.
- Typing appears in your view just where you put it. Inside a passage, it leaves the view of anyone without that label as it was.
- Deleting takes just the chosen text out of your view, and leaves its marks and placeholders.
- Hiding and releasing only add or remove one pair of marks, at the range that you chose, for a label that you have.
- Whether an edit's positions are accepted depends only on your view and your labels.
- When a late edit is moved past one missed change, typing never ends up inside fewer passages. Past one splice, a deletion keeps just the characters that were chosen, and a release keeps just the text that you saw, or is refused.

## What's only tested
- That each request reaches those functions with the right clearance, and that views and changes are numbered, encoded and sent correctly. One test compares every byte that others are sent, with and without edits to a hidden passage.
- Moving a late edit past a whole run of changes, that it lands between the same neighbors, late hiding, and that fair late edits aren't refused. Random edits from four clearances are checked against the rules.
- Signing in, and saving the report through crashes, power cuts and full disks.
- The built server with 40 clients and with the largest report, in test/run.py.
