# wording

This library helps an editor adapt mainland Chinese manuals for Taiwan. The same term can need different replacements: 质量 may be 品質 (quality) or 質量 (mass), so a person has to choose. The library asks first about the places that would settle the most, applies each answer to those that look alike, and asks again where the answers disagree.

It's written in Stet, and a Rust program calls it. That program, the *host*, keeps the documents and the screen, and the *editor* is the person who uses it. A small host that runs at a prompt comes with the library.

## How it decides
You give the library a *glossary*. That lists the mainland *terms*, the Taiwanese *wordings* that each may need, and the *names* that must never change, such as a company's. Each place where a document has a term is a *passage*. A term isn't a passage inside a name, or inside one of its own longer wordings. So if 算法 may be 演算法, a 演算法 that's already there, or that the editor types, stays as it is.

The library asks a *question* about one passage at a time, starting with the one that could settle the most. The editor's *answer* picks one of the passage's *choices*, which are the term's wordings and the term itself.

A passage's *neighbors* are the letters or digits on each side of it, such as 的 and 好 in 的质量好. A term's passages form a *group* if they have both neighbors in common, or just one. When the library gives a passage a wording because of an answer on another, that's a *guess*.

- **A passage follows its closest answers.** Those with both of its neighbors count first, then those with one, and then the term's latest [answer for everywhere](#answer-for-everywhere). If the glossary gives a term just one wording, all of its passages are a group too, and any answer on it counts after those.
- **If the closest answers agree,** the passage gets their wording as a guess.
- **If they disagree,** the editor is asked about the passage. A guess that it already had stays in the text, but is *reopened*.
- **A large group gets a *spot check*,** which is a question about one of its guesses. One answer is trusted for 3 guesses, two for 15, three for 63, and so on. The check is on the guess that's farthest from the group's answers, in the order that the passages were found, so the checks spread over the documents.
- **The editor's own work wins.** No guess changes a passage that the editor picked or typed. A term that the editor types or pastes is asked about, and never guessed at.
- **An answer can be undone,** together with its guesses, even after later answers. Each thing that can be undone is called a *decision*.

The review is finished when there are no more questions. Until then and afterward, each passage has one of these statuses:

| Status | What it means |
|-|-|
| `Open` | Nothing has been chosen for it. |
| `Inferred` | It has a guess that its closest answers agree on. |
| `Reopened` | It has a guess that the editor has to be asked about. |
| `ByHand` | The editor picked or typed its wording. |
| `Protected` | It has come to touch a name, or to be part of a larger character, such as a letter with its accent. It isn't asked about, and refuses an answer. |

NOTES.md has the finer rules.

## Try it
You need `stet` and `cargo`. From the project's top folder, these commands build the library and review a sample manual:

```sh
stet build --lib rust wording.stet -o dist/rust
cd hosts/rust
cargo run -- sample/glossary.txt sample/manual.txt
```

The first question is about the quality of an image:

```text
Open, settles up to 5: 应用程序会检查图像的【质量】。
  1 品質
  2 質量
  3 质量
```

Reply `1`, and four more passages become 品質. A spot check then shows one of them, which is about the machine's weight. Reply `2`, and that one becomes 質量, while the other three are reopened. Answer the remaining questions, or reply `q` to print the text as it stands.

| Reply | What it does |
|-|-|
| `1`, `2`, … | It answers for this passage and similar ones. |
| `1*` | It answers for everywhere. |
| `1!` | It answers for only here. |
| `e TEXT` | It types over the passage. |
| `+ LINE` | It adds a line to the glossary, such as `+ 打印 = 列印` or `+ ! 国内`, even once everything is settled. |
| `u` | It steps back over one answer, one `e` or one accepted `+`. For the last two, it only says that they can't be undone. |
| `q` | It prints the documents and stops, as the end of the input does. |

You can name several documents after the glossary, and none of the files is changed. A file may have any name, but its contents have to be UTF-8. If the program can't read one, it says which and why, and exits with 1.

Each line of the glossary's file has a term and its wordings, or a name:

```text
质量 = 品質 / 質量
输入输出 = I\/O / 輸入輸出
! 金山软件
```

A line that begins with `!` is a name. On any other, the term ends at the first `=`, and slashes separate the wordings. In a wording, `\/` stands for a slash, and any other backslash for itself. A term or a name has no escapes. Blank lines, and spaces around a term, wording or name, are ignored.

## Use it from Rust
Build the library as above, and add `stet_wording = { path = "PATH/dist/rust" }` to your dependencies, where PATH is this project's folder. This program reviews one document, and the tests run it as it's shown here.

```rust
use stet_wording::{Entry, Replacement, Review, Scope};

fn main() -> Result<(), Box<dyn std::error::Error>> {
    let glossary = [Entry { term: "软件".into(), wordings: vec!["軟體".into()] }];
    let mut review = Review::new(&glossary, &["金山软件".into()])?;
    let mut documents = [String::from("安装软件，更新金山软件的软件")];
    review.add_document(&documents[0])?;

    while let Some(question) = review.questions(1)?.pop() {
        let wording = &question.choices[0]; // Ask the editor here.
        let outcome = review.answer(question.passage.id, wording, Scope::SimilarPassages)?;
        apply(&mut documents, &outcome.replacements);
    }
    assert_eq!(documents[0], "安装軟體，更新金山软件的軟體");
    Ok(())
}

/// Makes a call's replacements, in one pass over each document. They come last first.
pub fn apply(documents: &mut [String], replacements: &[Replacement]) {
    for changes in replacements.chunk_by(|a, b| a.document == b.document) {
        let first = &changes[changes.len() - 1];
        let text = &mut documents[first.document.0 as usize];
        let (mut changed, mut end) = (String::new(), first.start);
        for change in changes.iter().rev() {
            changed += &text[end..change.start];
            changed += &change.new_text;
            end = change.start + change.old_text.len();
            assert_eq!(text[change.start..end], change.old_text);
        }
        text.replace_range(first.start..end, &changed);
    }
}
```

| Call | What it does |
|-|-|
| `Review::new(entries, names)` | It starts a review with this glossary. |
| `add_document(text)` | It finds a document's passages, and returns the document's id. |
| `questions(limit)` | It returns questions about open passages, reopened ones and spot checks, best first. A question's `suggestion` is the wording that its closest answers agree on, and `settles` is the most passages that an answer for similar ones could settle. |
| `answer(passage, wording, scope)` | It records a choice, and returns its decision and replacements. `SimilarPassages` extends the answer by neighbors, `OnlyHere` makes it an exception that counts for no other passage, and `Everywhere` extends it to all of the term. |
| `extend_answers()` | It applies the answers so far wherever they agree, such as in a new document, as one decision. |
| `undo(decision)` | It takes back any decision, and returns the replacements for that. |
| `report_edit(change)` | It tells the library what the editor typed. |
| `add_to_glossary(entries, names)` | It adds terms, wordings and names in the middle of a review, and returns the replacements for that. |
| `passages(document)` | It returns each passage's place and status. |
| `text(document)` | It returns the library's copy of the text. |

**Apply each list of replacements before your next call.** Positions count UTF-8 bytes. A document's replacements come last first and don't overlap, so each position is in the text as it was before the call.

**To resume a review, log your calls and make them again.** The library saves nothing, but the same calls give the same ids and results.

## Report typing
Report a run of typing in one place as one edit, from what was there before the run to what's there after it, and do so before your next call. If the editor backspaces over the guess 品質 and types 質量, report 品質 to 質量.

An edit inside a passage that leaves it as one of its choices is a *correction*. That's an answer, which can reopen the passage's group, and which no guess changes and no undo takes back. Any other edit that overlaps a passage takes it out of the review.

*Completing* a passage is a correction too, as when the editor types 值 after 預設 and 預設值 is a choice. But it has to be one edit, which inserts at the passage's start or end, deletes nothing, and makes exactly the choice.

## Answer for everywhere
If the editor knows that a term has just one meaning in these documents, answer with `Scope::Everywhere`. The term's other passages get the wording as a guess, in every open document and whatever their neighbors. It's one decision, so one undo takes it all back.

- **It leaves some passages alone.** It changes no other passage that the editor picked or typed, and none that's protected or [sheltered](#add-to-the-glossary).
- **It allows exceptions.** Answers with a passage's neighbors count first, so a later answer for similar passages makes an exception of just those. If an earlier one disagrees, the guesses that followed it do get the new wording, but are reopened. `extend_answers` would give them the earlier wording again.
- **It holds for later documents.** It's suggested there, and `extend_answers` applies it. If several stand on one term, only the latest counts for the passages that have none of their neighbors.
- **It needs no spot checks.** Guesses with its wording get none while it stands, even if it isn't the latest.
- **It can end.** It stands while it's its passage's latest answer, and that passage is under review. After that, the guesses that rested on it alone are reopened.

## Add to the glossary
`add_to_glossary` takes entries and names as `Review::new` does. They hold for the open documents, later ones and later typing. Apply its replacements and log the call like any other. An addition guesses nothing, so ask for the questions again.

- **You can give a term a second meaning.** An entry for a known term adds its new wordings after the old ones. If the term had just one, the guesses that rested on that alone are reopened.
- **You can add a missing term, or rule out a false match.** Each line that has one of the call's terms or names is searched again, as it reads without its guesses. A passage that isn't found again leaves the review, and gets its term back: adding the name 分支 turns the guess 分支援续 back into 分支持续. An answer on it then fails with `Rewritten`.
- **The editor's work stays.** A passage keeps a wording other than its term if the editor picked or typed it, or it's protected. A new passage in text that the editor typed, joined, rewrote or kept by hand is asked about, and never guessed at.
- **A new wording may have its term in it.** Adding that 包 may be 封包 turns the guess 封套件 back into 封包. A picked 封套件 stays, and is *sheltered*: if that answer is undone, the 包 there is asked about, and never guessed at.
- **A call can be refused,** and then adds nothing. It refuses what `Review::new` would. It also refuses, with `NameInEntry`, a new name that's inside a term or wording that the glossary already had. Repeating what the glossary has is no error.

## Limits
Some of these can leave wrong text that no question asks about.

### In finding passages
- **Text is matched exactly,** and simplified characters aren't converted to traditional ones. Convert them with another tool, after the review.
- **The library knows no word boundaries.** An answer on 内存 also changes 体内存在, unless you list 体内 as a name. And if 算法 may be 演算法, then 推演算法 (推演 and 算法) is left alone, so the editor has to change it by hand.
- **A term or name has to be on one line.** A wrapped term isn't found, and a wrapped name isn't protected. Join such lines before you add the document.
- **U+200C after a term hides it,** since that invisible mark is part of the term's last character. Text from the web can have it, so remove it first.
- **Text that was adapted earlier can be adapted twice.** One review turns 文档 into 文件, and a later one can turn that into 檔案. Leave finished text out of a new review.

### In answering
- **One dissenting answer costs a question for each passage of its group,** even against an answer for everywhere. Undo that answer, or give it again for only here.
- **Spot checks can miss a short stretch with another meaning.** The editor can answer any passage, even one that wasn't asked about.
- **An undo makes no guesses.** The passages that it restores are asked about again, even if an answer for everywhere covers them. Call `extend_answers` to settle them.
- **A wording with a name in it is never guessed.** It's only suggested, and a passage is protected once the editor picks or types it there. To let such a wording spread, leave its name off the list.
- **A guess can spell a name together with the text beside it,** as 品質 does after 金山 if 金山品質 is a name. That passage is then protected, so it's never checked or reopened. Undo the decision, or type over it.

### In typing
- **A guess that's cut and pasted leaves the review.** Its wording stays, but no later answer or undo changes it. Move text before answering, or correct it by hand.
- **A correction that's reported key by key is no answer.** The first backspace takes the passage out of the review, and its group isn't reopened, so the review can finish with other wrong guesses in it. A completion that takes several keys is missed too, so the passage stays a guess. Report each run of typing as one edit.
- **Other typing beside a guess leaves it a guess.** After an edit that types 值后, 預設 is still one, and a later answer can make it 預設值值后. Answer that passage by hand to keep it.

### In adding to the glossary
- **Nothing can be taken out of the glossary,** and no undo takes back an addition. To drop one, resume the review from the part of your log that comes before it.
- **A name that's added over a picked passage protects none of it, if the pick changed its spelling.** Once 軟體 is picked in 软件支持中心, adding that name leaves a guess on 支持 as it is. Undo the pick, and add the name again.
- **A new term isn't found over a picked passage either.** A picked 檔案夹 stays when 文件夹 is added. Undo the pick, and add the entry again.

### In speed and size
- **Calling `extend_answers` after each of many documents is quadratic,** since each call goes over every passage. Add them all, and call it once.
- **Each addition reads all of the text,** and does so again when the review is resumed. Give many entries in one call.
- **An answer copies each document that it changes.** So several documents are quicker than one very large one.
- **Making replacements one at a time can take minutes in a large `String`,** since each moves all that comes after it. Make them in one pass, as `apply` does.
- **Some edits read their whole line.** The first one does after a document is added, or after an answer, an undo or an addition. Later ones read as far as the nearest two characters that stand side by side in no term, wording or name. A long run of text with no such pair is read at each edit, so break it into lines.
- **`questions` takes a limit of at most 2^56,** and refuses `usize::MAX`. Pass `1 << 56` to get them all.

## How long it takes
These times are for 20 MB of manuals and 2,000 terms, unless a row says otherwise.

| Job | Time |
|-|-|
| One of the first twenty answers, which are the largest, with its question | about 70 ms |
| An answer for everywhere on the commonest term, or its undo | about 0.15 s |
| The same, with 400,000 passages in one document and a wording of any length | under 1 s |
| A keystroke | under 1 ms |
| An edit that reads a whole line of 2 MB | about 40 ms |
| A Replace All of 43,000 passages, with or without line breaks | about 2 s |
| An addition to the glossary | 0.2 to 0.5 s, or 1 s if it's on nearly every line |
| Resuming after 5,000 answers | about 20 s |

## What's proved
Stet's compiler proves that these rules hold of the library's calls, in any order and with any glossary, for each call that doesn't panic. `stet prove` checks the proofs. The rules are stated as *claims* in wording.stet, additions.stet and manual_edits.stet, in terms that rules.stet defines.

- **Hand choices.** `answer` gives the passage that's being answered the wording that the editor chose. Neither it nor `extend_answers` changes any other passage that the editor picked or typed. A passage counts as typed if it overlaps what the editor has just typed, or a wording that this completed. No undo takes back a typed wording.
- **Undo.** An undo changes only the passages that its decision was the last to set. Each goes back to the latest wording that still stands for it, or else to its term. Undoing a decision straight after it's made gives back every document, byte for byte, and every passage's earlier choices.
- **Protected names and characters.** No replacement from `answer` or `extend_answers` touches a name, or splits a character, such as an ideograph with its variation selector. What this says of characters rests on one thing that's [taken on trust](#whats-taken-on-trust). A passage is marked as protected exactly when it touches a name or is part of a larger character. An undo can touch a name or split a character only at such a passage. A name has to be spelled exactly, on one line, and both names and characters are judged in the text as it was before the call. Once typing has put a passage in a name that's in the glossary by then, no earlier decision's undo changes it.
- **A wording that's already there.** When a document is added, none of its passages stands inside one of its own term's longer wordings.
- **Guesses.** A wording that has a protected name in it is never guessed. No answer, of any scope, changes the wording of another term's passages.
- **Answers for everywhere.** One gives its wording, as a guess, to the term's other passages in every open document, apart from those that are picked, typed, protected or sheltered. This doesn't apply to a wording with a name in it.
- **Additions.** `add_to_glossary` guesses nothing, and every decision that stood can still be undone. None of its replacements touches a passage that the editor picked or typed, touches a name that the glossary already had, or splits a character. A picked, typed or protected passage with a wording other than its term stays under review, with that wording and the answers and guesses behind it. Afterward, the names are exactly the old ones and those that were given, and a passage's wording that had no name in it still has none.
- **The host's text.** A call's replacements don't overlap, and match the old text. Applied in order, they give exactly the library's copy of each document, and they leave all text outside passages as it was. That copy also follows `add_document` and `report_edit` exactly.
- **Failures.** A call that fails changes nothing. `answer` accepts any of the choices for an unprotected passage that's under review. `undo` accepts any decision that stands, and `report_edit` any edit whose old text is there.

The compiler also checks that no call uses a clock, a file or a random number.

### What's taken on trust
A character is what Stet's `unicode.grapheme_start` says it is, in the whole line. To keep edits quick, the library looks only at the text nearby. That the two always agree is tested, but not proved, because `grapheme_start` makes no claims that would show it. `has_unicode_edges` in src/characters.stet states this, and the claim that no replacement splits a character has it as its condition. It's proved that the running code finds exactly the edges that this statement speaks of.

The proofs also assume the claims of Stet's libraries. The search for terms has none, so each match is checked on every call, to see that it's the term. An addition also checks each new passage, to see that it holds its term and overlaps no other, and an edit checks that no passage is partly inside the text that it searches again.

## What's only tested
- **Which passages there are.** The proved rules speak of the passages that are under review. It's only tested that every term is found, that an edit takes no more passages out of the review than it should, and that no more count as typed than should. So is that an edit finds what a search of its whole line would.
- **Own wordings, later on.** It's only tested that a term inside its own wording is left alone after typing, an addition or an undo, and that just the right passages are sheltered.
- **Hand choices after an addition.** If the editor kept or typed the term itself, it's only tested that this still counts as a hand choice after an addition, so that no later guess changes it. The same goes for typing that was outside any passage.
- **The rest of an addition.** These are only tested: which calls are refused, which lines are searched and what's found there, and which guesses stay or are reopened. So is that a passage which leaves the review gets its term back, and that one term's wording is never taken for another term.
- **How far an answer goes.** It's only tested which of the term's passages follow an answer for similar passages, and that none follows an answer for only here. So is what an answer for everywhere counts for afterward: its exceptions, its suggestions, the spot checks that it spares, and that its guesses are reopened when it no longer stands.
- **Typing.** It's only tested that a correction or a completion is an answer, which can reopen its group, and that a larger character which the editor types wins over undo.
- **Questions.** Everything that `questions` returns is only tested. For a spot check, it's proved that the farthest place in a group's list is picked, but making the list is only tested. So is that a passage's choices are its term and the wordings that the glossary gave.
- **Groups and resuming.** It's only tested what a passage's neighbors and groups are, when a guess is reopened, that the questions end, and that a log of calls resumes a review with the same ids.

`stet test --scripts` runs all of the tests, including the Rust host's. Besides examples, there are these:

- tests/sessions.tests compares random sessions with a plain model after each step, down to the whole list of questions, and checks who wins when an undo meets a name. It does so both with and without answers for everywhere.
- tests/odd_characters.tests uses random glossaries of code points that join with their neighbors, and says exactly what each undo has to restore.
- tests/typed_terms.tests uses random glossaries whose terms overlap, and compares the passages after each edit with those of a new document.
- tests/growing_glossaries.tests adds random terms, wordings and names that overlap and spell each other, among answers, undos and edits. It compares each addition with a plain model, follows where each byte came from to see that no guess is inside a wording that was there already, and compares undisturbed lines with those of a review that had the whole glossary.
- wording.tests compares random edits with a twin review that searches the whole line each time, and src/characters.tests compares the edges of characters with `unicode.grapheme_start`.
- tests/resuming.tests mixes good and bad calls, and replays the good ones.
- The Rust host's tests run 20 MB through the built library, and check that no kind of edit is much slower in a large review or in one long line, and that no length of wording is much slower than another. They also try `u` after every short run of replies, and wordings made of the glossary's own punctuation.
