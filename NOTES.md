# Notes

## Open questions about the spec
- **Undo and protected names can conflict.** If the editor's typing turns a replaced passage into part of a protected name, the name wins: the passage counts as rewritten, and undo leaves it. If a name only came about through the library's replacements, undo wins. No answer touches that name, but those replacements can be taken back.
- **Does reopening a group take its replacements back?** Here it doesn't. The passages keep their wording, are marked as reopened, and are asked about again.
- **Is a term that the editor types a choice made by hand?** Here it is, even if it's pasted. It's asked about, but no other answer is extended to it.

## Rules that must always hold
1. An inferred choice never overrides one that I made by hand, whether I picked it or typed it.
2. Undoing a decision restores exactly the text that it changed, except where I've since rewritten it.
3. Replacements never overlap, and never split a character.
4. Replacements never touch a protected name.
5. If I apply the replacements that I'm given, my documents and the library's copies stay the same.
6. A guess that my answers no longer support is put to me again.
7. I'm asked first about what would settle the most, and the questions end only when every passage is settled.
