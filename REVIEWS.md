# Reviews

## 2027-01-09, at b695862
I found no wrong text, lost work or panic. I found one case that takes minutes.

### What I tried
All of it went through the built Rust library or the caller.

- 1.8 million random sessions of answers in each scope, undos in any order, edits, additions and new documents. Terms, wordings and names overlapped. Each byte's origin was followed, to catch a guess or undo over typing, a replacement in a name, and a wording guessed at as another term. Sessions with no edits had to undo to the original text. Half used flags, joiners, jamo and combining marks. The other half checked statuses and suggestions against a model written for this review, and sampled `settles` and replays.
- 1.8 MB of real software messages, reviewed to the end as one document, as 59,370 documents and as one line of JSON, and eleven times over as 20 MB. `1*` on 文件 gave the same text as `sed`.
- A glossary of 140,000 terms and 1,500 names, given at the start and as an addition. Both found the same 116,090 passages as a brute-force search.
- An empty glossary and document, NUL, CRLF, ids and positions out of range, four reviews on four threads, and a million edits in one review.
- At the prompt: README.md's sample, bad stars, and `u` over mixed answers, typing and additions.

### Bug: Replace All takes minutes in a document with no line breaks
- **Input.** 质量 may be 品質 or 質量. The document is `请检查图像的质量是否合格。` 20,000 times on one line (780 KB). Answer 品質 on the first passage, for everywhere. Then report each 品質 as edited to 質量, last first.
- **Right answer.** Seconds at most. With a line break after each sentence, the same edits take 0.3 s. Exported XML and minified HTML or JSON often have no line breaks.
- **What it did.** The text was right, but it took 96 s. Half the document took 23 s, and a quarter 6 s. On the real messages, 4,725 edits took 53 s as one line of JSON, and 0.1 s as lines. README.md does give the cost of one edit in a long line, but the only time that it gives for a Replace All is 2 s.

### For the owner to decide
Each of these follows README.md or NOTES.md, but could hurt an editor. I saw each one. The first six end with no question about the text that's wrong.

1. **A name that's added over a picked passage protects none of it.** In `支持中文。软件支持中心。`, pick 軟體, and answer 支援 on the first 支持. Add the name 软件支持中心. The call succeeds, but the guess stays, in `軟體支援中心`, and isn't marked as protected.
2. **A wrapped name isn't protected.** With the name 金山软件, an answer of 軟體 elsewhere changes `金山⏎软件` to `金山⏎軟體`.
3. **A guess that's cut and pasted leaves the review.** In `的质量好。的质量大。`, answer 品質, and move the second sentence to the front. Change the answer to 質量. The text is `的品質大。的質量好。`
4. **Backspacing over a guess reopens nothing,** unless the host reports the run as one edit. In `的品質好，的品質大，的品質为`, delete the second 品質 and then type 質量. The third stays a guess.
5. **A guess can double my typing.** Type 值后 after the guess 預設, and then change the answer to 預設值. The text is `預設值值后`.
6. **A guess that spells a name can't be answered.** With the name 金山品質, answering 品質 in `图像质量奖。金山质量奖。` gives `金山品質奖`, and 質量 is refused there.
7. **An answer for everywhere can't overrule one earlier answer** (NOTES.md, question 1). In `删除文件。` twenty times over, keep 文件 on the first passage, and then answer 檔案 for everywhere at each question. It takes 19 answers to finish, since the first one still disputes the group.
8. **Undo can take back what an answer for everywhere agrees with.** In `删除文件。删除文件。保存文件。`, answer 檔案 on the first passage, and then on the third for everywhere. Undo the first answer. The first two read 文件 again, though they're asked about.
9. **Resuming is slower with one large document.** Replaying the 9,151 answers that finished 20 MB took 76 s as one document, and 29 s as eleven.
