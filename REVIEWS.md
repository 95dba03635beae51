# Reviews

## 2027-01-09, at b695862
I found no wrong text, lost work or panic. I found one case that takes minutes.

### What I tried
All of it went through the built Rust library or the caller.

- 1.8 million random sessions of answers in each scope, undos in any order, edits, additions and new documents. Terms, wordings and names overlapped. Each byte's origin was followed, to catch a guess or undo over typing, a replacement in a name, and a wording guessed at as another term. Sessions with no edits had to undo to the original text. Half used flags, joiners, jamo and combining marks. The other half checked statuses and suggestions against a model written for this review, and sampled `settles` and replays.
- 1.8 MB of real software messages, reviewed to the end as one document, as 59,370 documents and as one line of JSON, and eleven times over as 20 MB. `1*` on 文件 gave the same text as `sed`.
- A glossary of 140,000 terms and 1,500 names, given at the start and as an addition. Both found the same 116,090 passages as a brute-force search.
- An empty glossary and document, NUL, CRLF, ids and positions out of range, four reviews on four threads, and a million edits in one review.
- At the prompt: README.md's sample, bad stars, and `u` over mixed answers, typing and additions.

### Bug: Replace All takes minutes in a document with no line breaks
- **Input.** 质量 may be 品質 or 質量. The document is `请检查图像的质量是否合格。` 20,000 times on one line (780 KB). Answer 品質 on the first passage, for everywhere. Then report each 品質 as edited to 質量, last first.
- **Right answer.** Seconds at most. With a line break after each sentence, the same edits take 0.3 s. Exported XML and minified HTML or JSON often have no line breaks.
- **What it did.** The text was right, but it took 96 s. Half the document took 23 s, and a quarter 6 s. On the real messages, 4,725 edits took 53 s as one line of JSON, and 0.1 s as lines. README.md does give the cost of one edit in a long line, but the only time that it gives for a Replace All is 2 s.

### For the owner to decide
Each of these follows README.md or NOTES.md, but could hurt an editor. I saw each one. The first six end with no question about the text that's wrong.

1. **A name that's added over a picked passage protects none of it.** In `支持中文。软件支持中心。`, pick 軟體, and answer 支援 on the first 支持. Add the name 软件支持中心. The call succeeds, but the guess stays, in `軟體支援中心`, and isn't marked as protected.
2. **A wrapped name isn't protected.** With the name 金山软件, an answer of 軟體 elsewhere changes `金山⏎软件` to `金山⏎軟體`.
3. **A guess that's cut and pasted leaves the review.** In `的质量好。的质量大。`, answer 品質, and move the second sentence to the front. Change the answer to 質量. The text is `的品質大。的質量好。`
4. **Backspacing over a guess reopens nothing,** unless the host reports the run as one edit. In `的品質好，的品質大，的品質为`, delete the second 品質 and then type 質量. The third stays a guess.
5. **A guess can double my typing.** Type 值后 after the guess 預設, and then change the answer to 預設值. The text is `預設值值后`.
6. **A guess that spells a name can't be answered.** With the name 金山品質, answering 品質 in `图像质量奖。金山质量奖。` gives `金山品質奖`, and 質量 is refused there.
7. **An answer for everywhere can't overrule one earlier answer** (NOTES.md, question 1). In `删除文件。` twenty times over, keep 文件 on the first passage, and then answer 檔案 for everywhere at each question. It takes 19 answers to finish, since the first one still disputes the group.
8. **Undo can take back what an answer for everywhere agrees with.** In `删除文件。删除文件。保存文件。`, answer 檔案 on the first passage, and then on the third for everywhere. Undo the first answer. The first two read 文件 again, though they're asked about.
9. **Resuming is slower with one large document.** Replaying the 9,151 answers that finished 20 MB took 76 s as one document, and 29 s as eleven.

## 2027-01-09, second review, at e97566b
I found two bugs, both in the caller: a panic, and an answer that takes minutes. I found no broken rule or lost work in the library. The code hasn't changed since the first review, so its bug is still open.

### What I tried
I looked where the first review didn't, through the built Rust library or the caller.

- **Before and after the ticket.** 100,000 random sessions with no answer for everywhere gave the same questions and replacements as 2e65a22 does. So did 4,752 answers on real software messages, which took 16 s in both.
- **One thing changed.** 200,000 random sessions gave the same text and final questions with a document for each line as with one CRLF document, the glossary reversed and no questions asked on the way. A smaller `limit` always gave the start of the full list, and random answers always finished the review.
- **A known answer.** I answered 8,557 passages of real messages from their Taiwanese translations. It took 2,387 questions, and no hand choice was changed. 200 guesses differed from the translation, mostly between near synonyms such as 預設 and 預設值.
- **Characters.** I put each of Unicode 14's characters before and after a term, and compared with Perl's `\X`. Only U+11A3A, in a historic script, differed.
- **Large and odd input.** 200 MB of documents, 200,000 tied questions, 500 wordings for one term, and long runs of flags, combining marks, spaces, blank lines and adjacent terms. A Replace All of 53,339 passages took 12 s in one document of 20 MB.
- **The host's process.** 6,000 reviews made and dropped, and 6,000 passed between threads, leaked nothing. I also tried 50,000 reviews at once, eight threads reading one, and a 48 KB stack.
- **The caller.** Files with a byte order mark, in GBK or given twice, its own output as a document, and full-width replies.

### Bug 1: the caller panics on a file name that isn't UTF-8
- **Input.** The glossary is `文件 = 檔案 / 文件檔`, and the document is `删除文件。` in UTF-8. Its name is 手册.txt in GBK, as it can be after unzipping a mainland archive: `"$(printf '\xca\xd6\xb2\xe1.txt')"`. Reply `q`.
- **Right answer.** It prints the document, as it does when the name is in UTF-8. At the least, it says what's wrong and exits with 1, as it does when a file's contents are in GBK.
- **What it did.** It panicked before the first question, with ``called `Result::unwrap()` on an `Err` value``, and exited with 101.

### Bug 2: the caller takes minutes over one answer whose wording has another length
- **Input.** The glossary is `用户 = 使用者`, and the document is 400,000 lines of `请检查用户的设置是否正确。` (16 MB). Reply `1`, `q`.
- **Right answer.** A second or so. With `用户 = 用戶`, the same run takes 0.7 s. README.md gives 0.6 s for an answer on the commonest term of 20 MB, and 1.3 s for one term all over 2 MB.
- **What it did.** It took 126 s. Half the document took 31 s, and a quarter 7 s. Real messages have the term less often: `1*` took 4 s in a file of 20 MB, with the right text, and 15 s in one of 40 MB.

### For the owner to decide
Each of these follows README.md or NOTES.md, and I saw each one. They're numbered on from the first review's. The first four end with no question about the text that's wrong.

10. **Spot checks can all fall in one document.** Open three, in this order: 10 lines of `请检查图像的质量。`, 100 of `请测量物体的质量。`, and the first again. The first question and all three spot checks are on 图像, so the review ends with 物体的品質 100 times. With the second document opened last, the first spot check catches it.
11. **A wording that's already there is replaced again.** With `算法 = 演算法`, one answer turns `这个算法很快。那个演算法很慢。` into `这个演算法很快。那个演演算法很慢。` Adding the name 演算法 is refused. Adding `演算法 = 演算法` mends it, but README.md doesn't say so.
12. **A chapter that was adapted earlier is adapted twice.** With `文档 = 文件` and `文件 = 檔案`, one review turns `阅读文档。` into `阅读文件。` Open that in a new review after `打开文件。`, and answer 檔案 there. It becomes `阅读檔案。`
13. **An invisible joiner hides a term.** Text that's copied from the web can have U+200C after a word. With one after the second 软件 in `安装软件。更新软件。`, `1*` changes only the first.
14. **One dissenting answer costs a question for each passage of its group,** as in point 7, but with no answer for everywhere. I kept one 文件 that had no neighbors, and answered 檔案 to all else. In 1.8 MB of real messages, 415 reopened questions followed, and in four copies of them 1,663.
15. **Extending after each new document is quadratic.** After 500 answers, adding 20 MB as 10,000 pages took 98 s with `extend_answers` after each page, and 0.3 s with one call at the end. README.md gives no cost for that call.
