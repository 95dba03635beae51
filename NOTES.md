# Notes
The editor speaks in these rules, and README.md explains their words.

## Rules that must always hold
1. No guess overrides a choice that I made by hand, whether I picked it, typed it or completed it by typing. Adding to the glossary never changes such a choice, or lets a guess change it. No undo changes a wording that I typed or completed.
2. One undo restores exactly the text that its decision changed, in every document. It leaves only what I've since rewritten or set by a later decision, and passages that an addition has taken out of the review.
3. Replacements never overlap, and never split a character. If I apply them, my documents and the library's copies stay the same.
4. Replacements never touch a protected name, and no guess has one in its wording. A name that I add takes effect after that call's own replacements.
5. A guess that my answers no longer support is put to me again, even if it rested on an answer for everywhere.
6. A term is never guessed at inside a wording that another term's replacement put in my text, or inside one of its own wordings that my document came with or that I typed whole.
7. I'm asked first about what would settle the most, and the questions end only when every passage is settled.
8. A spot check is on the guess that's farthest from its group's answers.
9. A line that has never had an edit, a hand choice or a protected passage has the passages that it would if the glossary had been whole from the start.
10. A call that fails changes nothing, and the same calls give the same ids and results.

## Other rules
These are the ones that neither SPEC.md nor README.md gives.

### Passages and neighbors
- A term, wording or name has to be one or more whole characters on one line.
- Of two terms that overlap, the one that starts first is the passage, or else the longer.
- A neighbor is the nearest letter or digit on that side, past any ASCII spaces. All digits count as one. Punctuation and line ends aren't neighbors, though passages with none on either side form a group.
- A neighbor that's in another passage is read as that passage's term, so a replacement regroups nothing, unless it joins the character beside it.
- A term that an undo spells, or that a replacement uncovers, isn't looked for until its line is next edited or an addition searches it again. If I type 夹 after 檔案 and then undo, 文件夹 is asked about as 文件 until then.

### Answers and questions
- Only a passage's latest answer counts. Changing it corrects the passages that followed it. A passage that leaves the review takes its answer with it.
- A question is ranked by its best answer, and a spot check by the inferred passages that it stands for. Ties go to the passage that was found first. A list has one open or reopened question for each term and pair of neighbors, which is on the first such passage that's typed or sheltered, or else on the first.
- `settles` doesn't count a passage that a replacement beside it would only put in a name.
- For a spot check, a group's answers and inferred passages are listed in the order that they were found. The check is on the inferred passage that's the most places from its nearest answer in that list, or the later of two. One that two groups choose is checked once, for the larger. An answer for only here isn't in the list, and nor is a guess that follows closer answers than the group's.

### Answers for everywhere
- One stands even if its passage is protected. A correction that I type there is an answer for similar passages, so it ends it.
- While it stands, it also counts as an answer for similar passages.
- Where it's a passage's closest answer, a later answer for similar passages has to share a neighbor to reach that passage, even if the term has just one wording.
- If an undo brings one back, it keeps its place in the order that I gave them.

### Typing
- Typing just before or after a passage doesn't take it out of the review, unless that makes it part of a name, a larger character or another term.
- A name that my typing makes wins over undo, if the glossary has it by then: a replaced passage in it counts as rewritten. One that only replacements spell doesn't, so those can be taken back. The same goes for a larger character that's formed in either way.
- A correction isn't extended to other passages until `extend_answers`.
- I can complete a passage whatever its status. If an insertion could complete the passages on both sides, it belongs to the earlier one.
- A correction is still an answer if it finishes a name that's all inside its wording. If the name that it makes reaches outside the passage, the passage leaves the review.
- An edit that changes a passage's neighbor moves the passage, and any answer on it, to its new groups.
- A term that an edit joins, lengthens or uncovers counts as typed. It takes the place of a passage that reads as its term, even a kept one, and no undo changes it. It isn't looked for if it reaches into a passage that has another wording, or if only a replacement spells it.

### Adding to the glossary
- A passage is fixed if its wording isn't its term, and either I picked or typed it, or it was protected before the call. Every other passage is read as its term, so a protected one that reads as its term isn't fixed.
- A line is searched again if a term or name of the call appears in that reading, even if the glossary had it already, or it's inside a name or a fixed passage. The text between fixed passages is searched as a new document would be, with the whole glossary.
- A passage that's found again keeps its id, its wording and its choices.
- So although a new wording changes no text, its entry can: if I've typed 夹 after the guess 檔案, and 文件夹 is a term, any entry for 文件 puts 文件 back.
- New passages are open, and count as found last, in the order of the documents and their text.
- A new passage counts as typed if I typed any of it, however long ago, or joined it by deleting, or if it overlaps a passage that I kept by hand or rewrote, even one that has left the review. A replaced passage that my typing took out of the review counts as rewritten.
- Once I've given another wording to a passage that I typed part of, all of it counts as my typing, even after an undo.
- A passage that touches a new name, once the replacements are made, is protected. Its replacements can still be undone, even if I typed part of the name before I added it.
- One call can't list a term twice.
- A new wording doesn't turn my earlier typing into a correction or a completion.

### A term inside its own wording
- It's no passage, but it hides the terms that it overlaps, so 演算法很快 has no passage of 法很.
- A wording doesn't count if it reaches into a passage that a replacement has given another wording. A correction that I typed is no replacement, and nor is a passage that has left the review.
- If my typing puts a passage that reads as its term inside such a wording, it leaves the review. But a correction or a completion is still an answer, and a passage with another wording stays.
- If any fixed passage's replacement hides such a wording at an addition, the passage inside that is sheltered from then on, and any guess that it had is reopened. It stays under review when that replacement is undone. If it then reads as its term, adding the entry again takes it out.
