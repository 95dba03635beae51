# wording

A library for Rust editors that adapt mainland Chinese text for Taiwan. 质量 may be 品質 (quality) or 質量 (mass), so someone has to choose. The library asks first about what would settle the most, extends each answer to passages with the same neighboring characters, requests spot checks, and reopens a group when its answers disagree. It matches text exactly, and doesn't convert simplified characters to traditional ones.

## Try it
    stet build --lib rust wording.stet -o dist/rust
    cd hosts/rust
    cargo run -- sample/glossary.txt sample/manual.txt

Answer 1 (品質) for the image's 质量, and four more passages follow. The spot check then shows the machine's weight. Answer 2 (質量), and the other three are reopened. A star after the number, as in `1*`, answers for everywhere, and `1!` answers only here. `e TEXT` types over the passage. `+ LINE` adds one line to the glossary, such as `+ 打印 = 列印` or `+ ! 国内`, even once everything is settled. It doesn't change the glossary's file. Each `u` steps back over one answer, one `e` or one accepted `+`, though for the last two it only says that they can't be undone. `q` prints the text. A file may have any name, but its contents have to be UTF-8. If the caller can't read one, it says which and why, and exits with 1. `cargo test` runs the caller's tests.

The caller's glossary is a UTF-8 file, with a term and its wordings, or a protected name, on each line:

    质量 = 品質 / 質量
    输入输出 = I\/O / 輸入輸出
    ! 金山软件

A line that begins with `!` is a name. On any other, the term ends at the first `=`, and slashes separate the wordings. In a wording, `\/` stands for a slash, and any other backslash for itself. A term or a name has no escapes. Blank lines, and spaces around a term, wording or name, are ignored.

## Use it
Add `stet_wording = { path = "…/dist/rust" }` to your dependencies.

```rust
use stet_wording::{Entry, Replacement, Review, Scope};

fn main() -> Result<(), Box<dyn std::error::Error>> {
    let glossary = [Entry { term: "软件".into(), wordings: vec!["軟體".into()] }];
    let mut review = Review::new(&glossary, &["金山软件".into()])?;
    let mut documents = [String::from("安装软件，更新金山软件的软件")];
    review.add_document(&documents[0])?;

    while let Some(question) = review.questions(1)?.pop() {
        let wording = &question.choices[0]; // Ask the editor here.
        let outcome = review.answer(question.passage.id, wording, Scope::SimilarPassages)?;
        apply(&mut documents, &outcome.replacements);
    }
    assert_eq!(documents[0], "安装軟體，更新金山软件的軟體");
    Ok(())
}

/// Makes a call's replacements, in one pass over each document. They come last first.
pub fn apply(documents: &mut [String], replacements: &[Replacement]) {
    for changes in replacements.chunk_by(|a, b| a.document == b.document) {
        let first = &changes[changes.len() - 1];
        let text = &mut documents[first.document.0 as usize];
        let (mut changed, mut end) = (String::new(), first.start);
        for change in changes.iter().rev() {
            changed += &text[end..change.start];
            changed += &change.new_text;
            end = change.start + change.old_text.len();
            assert_eq!(text[change.start..end], change.old_text);
        }
        text.replace_range(first.start..end, &changed);
    }
}
```

| Call | What it does |
|-|-|
| `add_document(text)` | Finds a document's passages, which are its occurrences of glossary terms |
| `add_to_glossary(entries, names)` | Adds terms, wordings and protected names in mid-review, and returns the replacements for that |
| `questions(limit)` | Returns open passages, reopened ones and spot checks, best first. With none, the review is finished. The largest limit is 2^56 (`1 << 56`), so `usize::MAX` is refused |
| `answer(passage, wording, scope)` | Records a choice, and returns its decision and replacements. `SimilarPassages` extends it by neighbors, `OnlyHere` makes it an exception, and `Everywhere` extends it to all of the term |
| `extend_answers()` | Applies the answers so far wherever they agree, such as in a new document, as one decision |
| `undo(decision)` | Takes back any decision, and returns the replacements for that |
| `report_edit(change)` | Reports what the editor typed |
| `passages(document)`, `text(document)` | Return each passage's place and status, and the library's copy of the text |

Positions count UTF-8 bytes. Apply each list of replacements before your next call. A document's replacements come last first and don't overlap, so each position is in the text as it was before the call. Make them in one pass, as `apply` does. Making them one at a time, in order, gives the same text, but in a `String` each moves all that comes after it, which takes minutes in a large document. The library saves nothing, but the same calls give the same ids and results, so to resume a review, log your calls and make them again.

**Report a run of typing in one place as one edit,** from what was there before the run to what's there after it, and do so before your next call. If the editor backspaces over the guess 品質 and types 質量, report 品質 to 質量. Key by key, the first backspace takes the passage out of the review. The new text stays, but it's no answer: its group isn't reopened, so the other wrong guesses aren't asked about, and the review can finish with them in it. Likewise, a completion that takes several keys is missed, so the passage stays a guess that a later answer or undo can change.

With 20 MB of manuals and 2,000 terms, the first twenty answers, which are the largest, average about 70 ms with their questions, and a keystroke takes under 1 ms. A Replace All of 43,000 passages takes about 2 s. It takes about as long in a document with no line breaks. There, only the first edit after opening it, or after an answer, an undo or an addition, reads the whole line, which takes about 40 ms for 2 MB. Later ones read as far as the nearest two characters that stand side by side in no term, wording or name. Resuming after 5,000 answers takes about 20 s.

## Answer for everywhere
If the editor knows that a term has just one meaning in these documents, answer with `Scope::Everywhere`. The term's other passages get the wording as a guess, in every open document and whatever their neighbors. It's one decision, so one undo takes it all back.

- **What it leaves.** It changes no other passage that the editor picked or typed, and none that's protected or sheltered (see below). A wording with a protected name in it is only suggested.
- **Exceptions.** Answers with a passage's neighbors count first, so a later answer for similar passages makes an exception of just those. If an earlier one disagrees, the guesses that followed it do get the new wording, but are reopened. `extend_answers` would give them the earlier wording again.
- **While it stands,** it's suggested in later documents, `extend_answers` applies it there, and guesses with its wording get no spot checks. If several stand on one term, only the latest counts for the passages that have none of their neighbors.
- **When it ends.** It stands while it's its passage's latest answer, and that passage is under review. After that, the guesses that rested on it alone are reopened.

A question's `settles` always counts what an answer for similar passages would settle. With 20 MB of manuals and 2,000 terms, an answer for everywhere on the commonest term takes about 0.15 s, and so does its undo. With 400,000 passages in one document, each takes under 1 s, whatever the wording's length.

## Add to the glossary
`add_to_glossary` takes entries and names as `Review::new` does. They hold for the open documents, later ones and later typing. Apply its replacements like any others, and log the call like any other.

```rust
let more = [Entry { term: "文件夹".into(), wordings: vec!["資料夾".into()] }];
apply(&mut documents, &review.add_to_glossary(&more, &["分支".into()])?);
```

- **Nothing can be taken out of the glossary.** An addition isn't a decision, so no undo takes it back. It guesses nothing, so ask for the questions again.
- **A second meaning.** An entry for a known term adds its new wordings after the old ones. If the term had just one, the guesses that rested on that alone are reopened.
- **A missing term, or a false match.** Each line that has one of the call's terms or names is searched again, as it reads without its guesses. A passage that isn't found again leaves the review, and gets its term back: adding the name 分支 turns the guess 分支援续 back into 分支持续. An answer on it then fails with `Rewritten`.
- **The editor's work stays.** A passage keeps a wording other than its term if the editor picked or typed it, or it's protected. So a picked 檔案夹 stays when 文件夹 is added. To have it found, undo that answer and add the entry again. A new passage in text that the editor typed, joined, rewrote or kept by hand is asked about, and never guessed at.
- **A wording with its term in it.** Adding that 包 may be 封包 turns the guess 封套件 back into 封包. A picked 封套件 stays, and is *sheltered*: if that answer is undone, the 包 there is asked about, and never guessed at.
- **Refusals.** The call refuses what `Review::new` would. It also refuses, with `NameInEntry`, a new name that's inside a term or wording that the glossary already had. A refused call adds nothing. Repeating what the glossary has is no error.

With 20 MB of manuals and 2,000 terms, an addition takes about 0.2 to 0.5 s, or about 1 s if it's on nearly every line. Each call reads all of the text, so give many entries in one call. Resuming a review takes that time again for each addition.

## How it decides
- A term isn't a passage where it stands inside one of its own longer wordings. With 算法 = 演算法, a 演算法 that's in a document, or that the editor types, stays as it is. The library knows no word boundaries, so 推演算法 (推演 and 算法) is left alone too, with no question. A wording that a replacement helps to spell doesn't count.
- A passage follows its closest answers: those with both of its neighbors, or else those with one, or else the term's latest answer for everywhere. If the glossary gives a term just one wording, any answer on that term counts, after those.
- If the closest answers agree, the passage gets their wording. If they don't, it's asked about, and any wording that was inferred for it is marked as reopened.
- A wording that has a protected name in it is never guessed. A passage that would have got it keeps its text, and is asked about with that wording as its suggestion. The editor can pick or type it, which is an answer, and the passage is then protected. To let such a wording spread again, leave its name off the list.
- A guess can still spell a name together with the text beside it, as 品質 does after 金山 if 金山品質 is a name. That passage is then protected: it's never checked or reopened, and refuses an answer, so only undo or typing changes it.
- One answer is trusted for 3 inferred passages in a group, two for 15, three for 63, and so on. Past that, the group gets a spot check, unless an answer for everywhere stands with that wording.
- A spot check is on the guess that's farthest from the group's answers, counting its answers and guesses in the order that they were found. So the checks spread over the documents, but a short stretch with another meaning can still be missed.
- An edit inside a passage that leaves it as one of its choices is an answer, which no guess changes and no undo takes back. That includes completing it, as by typing 值 after 預設 when 預設值 is a choice. But that has to be one edit, which inserts at the passage's start or end, deletes nothing, and makes exactly the choice. Any other typing beside a passage is just the text next to it: after an edit that types 值后, 預設 is still a guess, and a later answer can make it 預設值值后.

NOTES.md has the finer rules.

## What's proved
These hold of the exported calls, in any order and with any glossary, for each call that doesn't panic. The claims are in wording.stet, additions.stet and manual_edits.stet, in terms that rules.stet defines.

- **Hand choices.** `answer` gives the passage that's being answered the wording that the editor chose. Neither it nor `extend_answers` changes any other passage that the editor picked or typed. A passage counts as typed if it overlaps what the editor has just typed, or a wording that this completed. No undo takes back a typed wording.
- **Undo.** An undo changes only the passages that its decision was the last to set. Each goes back to the latest wording that still stands for it, or else to its term. Undoing a decision straight after it's made gives back every document, byte for byte.
- **Protected names and characters.** No replacement from `answer` or `extend_answers` touches a name, or splits a character, such as an ideograph with its variation selector. A passage is marked as protected exactly when it touches a name or is part of a larger character. An undo can touch a name or split a character only at such a passage. Once typing has put a passage in a name that's in the glossary by then, no earlier decision's undo changes it.
- **A wording that's already there.** When a document is added, none of its passages stands inside one of its own term's longer wordings.
- **Guesses.** A wording that has a protected name in it is never guessed. No answer, of any scope, changes the wording of another term's passages.
- **Answers for everywhere.** One gives its wording, as a guess, to the term's other passages in every open document, apart from those that are picked, typed, protected or sheltered. This doesn't apply to a wording with a name in it.
- **Additions.** `add_to_glossary` guesses nothing, and every decision that stood can still be undone. None of its replacements touches a passage that the editor picked or typed, touches a name that the glossary already had, or splits a character. A picked, typed or protected passage with a wording other than its term stays under review, with that wording and the answers and guesses behind it. Afterward, the names are exactly the old ones and those that were given, and a passage's wording that had no name in it still has none.
- **The host's text.** A call's replacements don't overlap, and match the old text. Applied in order, they give exactly the library's copy of each document, and they leave all text outside passages as it was. That copy also follows `add_document` and `report_edit` exactly.
- **Failures.** A call that fails changes nothing. `answer` accepts any of the choices for an unprotected passage that's under review. `undo` accepts any decision that stands, and `report_edit` any edit whose old text is there.

Where the proofs stop:
- **Which passages there are.** The rules speak of the passages that are under review. It's only tested that every term is found, that an edit takes no more passages out of the review than it should, and that no more count as typed than should. So is that an edit finds what a search of its whole line would.
- **Own wordings, later on.** It's only tested that a term inside its own wording is left alone after typing, an addition or an undo, and that just the right passages are sheltered.
- **Hand choices after an addition.** If the editor kept or typed the term itself, it's only tested that this still counts as a hand choice after an addition, so that no later guess changes it. The same goes for typing that was outside any passage.
- **The rest of an addition.** These are only tested: which calls are refused, which lines are searched and what's found there, and which guesses stay or are reopened. So is that a passage which leaves the review gets its term back, and that one term's wording is never taken for another term.
- **How far an answer goes.** It's only tested which of the term's passages follow an answer for similar passages, and that none follows an answer for only here. So is what an answer for everywhere counts for afterward: its exceptions, its suggestions, the spot checks that it spares, and that its guesses are reopened when it no longer stands.
- **Typing.** It's only tested that a correction or a completion is an answer, which can reopen its group, and that a larger character which the editor types wins over undo.
- **Questions.** Everything that `questions` returns is only tested. For a spot check, it's proved that the farthest place in a group's list is picked, but making the list is only tested. So is that a passage's choices are its term and the wordings that the glossary gave.
- **What counts as a name or a character.** Both are judged in the text as it was before the call. A name has to be spelled exactly, on one line. A character is what `unicode.grapheme_start` says it is, in the text since the last place where two characters must part. Which places those are, and so that the whole line would give the same answer, is only tested.
- **What's assumed.** The proofs assume the claims of Stet's libraries. The search for terms has none, so each match is checked on every call, to see that it's the term. An addition also checks each new passage, to see that it holds its term and overlaps no other, and an edit checks that no passage is partly inside the text that it searches again.

The compiler also checks that no call uses a clock, a file or a random number.

## What's only tested
Besides the above: neighbors and grouping, reopening, spot checks, suggestions, the order of questions, that they end, and that a log of calls resumes a review with the same ids.

- tests/sessions.tests compares random sessions with a plain model after each step, down to the whole list of questions, and checks who wins when an undo meets a name. It does so both with and without answers for everywhere.
- tests/odd_characters.tests uses random glossaries of code points that join with their neighbors, and says exactly what each undo has to restore.
- tests/typed_terms.tests uses random glossaries whose terms overlap, and compares the passages after each edit with those of a new document.
- tests/growing_glossaries.tests adds random terms, wordings and names that overlap and spell each other, among answers, undos and edits. It compares each addition with a plain model, follows where each byte came from to see that no guess is inside a wording that was there already, and compares undisturbed lines with those of a review that had the whole glossary.
- wording.tests compares random edits with a twin review that searches the whole line each time, and src/characters.tests compares the edges of characters with `unicode.grapheme_start`.
- tests/resuming.tests mixes good and bad calls, and replays the good ones.
- The Rust caller's tests run 20 MB through the built library, and check that no kind of edit is much slower in a large review or in one long line, and that no length of wording is much slower than another. They also try `u` after every short run of replies, and wordings made of the glossary's own punctuation.
