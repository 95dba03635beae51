# Notes

## Rules that must always hold
1. No guess overrides a choice that I made by hand, whether I picked it, typed it or completed it by typing. Adding to the glossary never changes such a choice, or lets a guess change it. No undo changes a wording that I typed or completed.
2. One undo restores exactly the text that its decision changed, in every document. It leaves only what I've since rewritten or set by a later decision, and passages that an addition has taken out of the review.
3. Replacements never overlap, and never split a character. If I apply them, my documents and the library's copies stay the same.
4. Replacements never touch a protected name, and no guess has one in its wording. A name that I add takes effect after that call's own replacements.
5. A guess that my answers no longer support is put to me again, even if it rested on an answer for everywhere.
6. A term is never guessed at inside a wording that another term's replacement put in my text, or inside one of its own wordings that my document came with or that I typed whole.
7. I'm asked first about what would settle the most, and the questions end only when every passage is settled.
8. A spot check is on the guess that's farthest from its group's answers.
9. A line that has never had an edit, a hand choice or a protected passage has the passages that it would if the glossary had been whole from the start.
10. A call that fails changes nothing, and the same calls give the same ids and results.

## Other rules
- Of two terms that overlap, the one that starts first is the passage, or else the longer.
- Terms and names match exactly, on one line, with no regard to word boundaries. A name that's wrapped over two lines isn't protected, a wrapped term isn't found, and an answer on 内存 also changes 体内存在, unless 体内 is listed as a name.
- A term, wording or name has to be one or more whole characters on one line.
- A replacement may spell a protected name, or join the character beside it. The passages there are then marked as protected, and so is one that I give a wording with a name in it.
- A name that my typing makes wins over undo, if the glossary has it by then: a replaced passage in it counts as rewritten, and undo leaves it. One that only replacements spell doesn't. No answer touches it, and its passages aren't asked about, but those replacements can be taken back. The same goes for a larger character that's formed in either way.
- The term itself is always a choice.
- A neighbor is the nearest letter or digit on that side, past any ASCII spaces. All digits count as one. Punctuation and line ends aren't neighbors, though passages with none on either side form a group.
- A neighbor that's in another passage is read as that passage's term, so a replacement regroups nothing, unless it joins the character beside it.
- Only a passage's latest answer counts. Changing it corrects the passages that followed it.
- Reopened passages keep their wording, and are asked about again.
- A question is ranked by its best answer, and a spot check by the inferred passages that it stands for. Ties go to the passage that was found first. A list has one open or reopened question for each term and pair of neighbors, which is on the first such passage that was typed, or else on the first.
- `settles` doesn't count a passage that a replacement beside it would only put in a name.
- For a spot check, a group's answers and inferred passages are listed in the order that they were found. The check is on the inferred passage that's the most places from its nearest answer in that list, or the later of two. One that two groups choose is checked once, for the larger. An answer for only here isn't in the list, and nor is a guess that follows closer answers than the group's.
- Undo leaves a passage that a later decision has set or confirmed by hand. Undoing that one too goes back to the latest choice that still stands, or else to the term.
- Undo infers nothing. The passages that it restores to the term are asked about again, even if another answer would cover them.
- A term that an undo spells isn't looked for. If I type 夹 after 檔案 and then undo, 文件夹 is asked about as 文件, until that line is next edited, or an addition searches it again.
- An edit that overlaps any of a passage takes all of it out of the review, along with its answer. Typing just before or after it doesn't, unless that makes it part of a name, a larger character or another term.
- But if one edit inside a passage leaves it as one of its choices, that's an answer. It can reopen a group, isn't extended until `extend_answers`, and no undo takes it back.
- An insertion that completes a passage counts as an edit inside it, whatever the passage's status. If it could complete the passages on both sides, it belongs to the earlier one.
- A correction is still an answer if it finishes a name that's all inside its wording. If the name that it makes reaches outside the passage, the passage leaves the review.
- Deleting a guess and then typing a wording is no answer, unless it's reported as one edit.
- A term that I type or paste counts as made by hand. It's asked about, but no other answer is extended to it.
- An edit that changes a passage's neighbor moves the passage, and any answer on it, to its new groups.
- A term that an edit joins, lengthens or uncovers counts as typed. It takes the place of a passage that reads as its term, even a kept one, and no undo changes it. It isn't looked for if it reaches into a passage that has another wording, or if only a replacement spells it.

### A term inside its own wording
- A term isn't a passage where it stands inside one of its own longer wordings: in a new document, on a line that I edit, or on one that an addition searches again. It still hides the terms that it overlaps, so 演算法很快 has no passage of 法很.
- A wording doesn't count if it reaches into a passage that a replacement has given another wording. A correction that I typed is no replacement, and nor is a passage that has left the review.
- If my typing puts a passage that reads as its term inside such a wording, it leaves the review, with any answer on it. But a correction or a completion is still an answer, and a passage with another wording stays.
- A term that my edit uncovers counts as typed. One that a replacement uncovers isn't looked for until its line is next edited or searched again.
- If a fixed passage's replacement hides such a wording at an addition, the passage inside that is sheltered from then on. It stays under review after that replacement is undone. It's asked about and never guessed at, like one that I typed, and any guess that it had is reopened.

### Answers for everywhere
- An answer for everywhere is one decision, and is refused when any other answer would be.
- It gives its wording to every passage of the term in the open documents, as a guess, apart from those that I picked or typed and those that are protected or sheltered. A wording with a name in it goes to no other passage.
- A passage that gets the wording is reopened at once if its closer answers don't agree on that, even if it followed them before.
- It stands while it's its passage's latest answer, and that passage is under review, even as a protected one. A correction that I type there is an answer for similar passages, so it ends it.
- While it stands, it counts as an answer for similar passages. It also counts for the term's other passages, after the answers that have one or both of their neighbors, and before any others.
- If several stand on one term, only the one that I gave last counts for those other passages. One that an undo brings back keeps its place in that order.
- It gives suggestions in later documents, and `extend_answers` applies it wherever it's the closest answer. An answer for similar passages doesn't reach those passages, even if the term has just one wording.
- A passage that's inferred with the wording of any answer for everywhere that stands on its term, even one that isn't the latest, gets no spot check.
- `settles` counts what an answer for similar passages would settle.

### Adding to the glossary
- An addition guesses nothing, and isn't a decision. It holds for the open documents, later ones and later typing.
- A known term's new wordings come after its old ones. If it had just one, the guesses that rested on that alone are reopened.
- A passage is fixed if its wording isn't its term, and either I picked or typed it, or it was protected before the call. Every other passage is read as its term, so a protected one that reads as its term isn't fixed.
- Each line on which a term or name of the call then appears is searched again, even if the glossary had it already, or it's inside a name or a fixed passage. Other lines keep their passages.
- A fixed passage stays. The text between fixed passages is searched as a new document would be, with the whole glossary.
- A passage that's found again keeps its id, its wording and its choices. One that isn't leaves the review with any answer on it, its term is put back, and no undo changes that text afterward.
- So although a new wording changes no text, its entry can: if I've typed 夹 after the guess 檔案, and 文件夹 is a term, any entry for 文件 puts 文件 back.
- New passages are open, and count as found last, in the order of the documents and their text.
- A new passage counts as typed if I typed any of it, however long ago, or joined it by deleting, or if it overlaps a passage that I kept by hand or rewrote, even one that has left the review. A replaced passage that my typing took out of the review counts as rewritten.
- Once I've given another wording to a passage that I typed part of, all of it counts as my typing, even after an undo.
- A passage that touches a new name, once the replacements are made, is protected. Its replacements can still be undone, even if I typed part of the name before I added it.
- An addition is refused for whatever a new review would be, so it can't list a term twice. It's also refused for a new name that's all or part of a term or wording that the glossary had before the call.
- A new wording doesn't turn my earlier typing into a correction or a completion.
