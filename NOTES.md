# Notes

## Open questions
- **Who may hide or release a passage?** SPEC.md doesn't say. Anyone who is cleared for a passage's label may do both, since they could retype its words in the open anyway.
- **Should the server encrypt?** SPEC.md asks for TCP, so it doesn't. Tokens and text cross the network as they are, unless a tunnel carries them.
- **Does "nothing sent" cover when it's sent?** It's taken to mean the bytes. Answers aren't delayed to a fixed time, and they take longer when the whole report is longer or busier.

## Rules that must always hold
1. Nothing that I'm sent tells me the words or the length of a passage that's hidden from me. That includes revision numbers and refusals.
2. When I delete across a placeholder, the text behind it stays, even if it's hidden or released while my request is on its way.
3. What I type inside a restricted passage is restricted from its first character, even if the passage is hidden or released while I type.
4. My edit lands where I made it in my own copy, whatever others have done since, or else it's refused and changes nothing.
5. If I apply the changes that I'm sent, hiding and releasing among them, my screen shows just what I'd see by signing in again.
6. An edit that was confirmed, or that anyone was shown, survives a crash.
