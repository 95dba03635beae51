# wording

A library for Rust editors that adapt mainland Chinese text for Taiwan. 质量 may be 品質 (quality) or 質量 (mass), so someone has to choose. The library asks first about what would settle the most, extends each answer to passages with the same neighboring characters, requests spot checks, and reopens a group when its answers disagree. It matches text exactly, and doesn't convert simplified characters to traditional ones.

## Try it
    stet build --lib rust wording.stet -o dist/rust
    cd hosts/rust
    cargo run -- sample/glossary.txt sample/manual.txt

Answer 1 (品質) for the image's 质量, and four more passages follow. The spot check then shows the machine's weight. Answer 2 (質量), and the other three are reopened. `q` prints the text. `cargo test` runs the caller's tests.

## Use it
Add `stet_wording = { path = "…/dist/rust" }` to your dependencies.

```rust
use stet_wording::{Entry, Review, Scope};

fn main() -> Result<(), Box<dyn std::error::Error>> {
    let glossary = [Entry { term: "软件".into(), wordings: vec!["軟體".into()] }];
    let mut review = Review::new(&glossary, &["金山软件".into()])?;
    let mut text = String::from("安装软件，更新金山软件的软件");
    review.add_document(&text)?;

    while let Some(question) = review.questions(1)?.pop() {
        let wording = &question.choices[0]; // Ask the editor here.
        let outcome = review.answer(question.passage.id, wording, Scope::SimilarPassages)?;
        for change in outcome.replacements {
            text.replace_range(change.start..change.start + change.old_text.len(), &change.new_text);
        }
    }
    assert_eq!(text, "安装軟體，更新金山软件的軟體");
    Ok(())
}
```

| Call | What it does |
|-|-|
| `add_document(text)` | Finds a document's passages, which are its occurrences of glossary terms |
| `questions(limit)` | Returns open passages, reopened ones and spot checks, best first. With none, the review is finished |
| `answer(passage, wording, scope)` | Records a choice, and returns its decision and replacements. `OnlyHere` makes it an exception |
| `extend_answers()` | Applies the answers so far wherever they agree, such as in a new document, as one decision |
| `undo(decision)` | Takes back any decision, and returns the replacements for that |
| `report_edit(change)` | Reports what the editor typed |
| `passages(document)`, `text(document)` | Return each passage's place and status, and the library's copy of the text |

Positions count UTF-8 bytes. Apply each list of replacements in order, before your next call. The library saves nothing, but the same calls give the same ids and results, so to resume a review, log your calls and make them again.

With 20 MB of manuals and 2,000 terms, the first twenty answers, which are the largest, average about 70 ms with their questions, and a keystroke takes under 1 ms. An edit takes longer in a very long line: about 40 ms in one of 2 MB.

## How it decides
- A passage follows its closest answers: those with both of its neighbors, or else those with one. If the glossary gives a term just one wording, any answer on that term counts, after those.
- If the closest answers agree, the passage gets their wording. If they don't, it's asked about, and any wording that was inferred for it is marked as reopened.
- One answer is trusted for 3 inferred passages in a group, two for 15, three for 63, and so on. Past that, the group gets a spot check.

NOTES.md has the finer rules.

## What's proved
- In a passage's record of choices, an inferred one never lies over one that was picked or typed by hand, whatever is undone. Extending an answer leaves such passages, and those marked as protected, exactly as they were.
- Taking a decision out of a passage's record removes its choice and nothing else. Straight after a new decision, that restores the record exactly.
- The replacements that are worked out for a document don't overlap, start and end between code points, and match the old text. Applied in order, they give exactly the library's new text. This relies on the passages being in order and between code points, which is checked on every call.

## What's only tested
Finding terms, protected names and whole characters (such as an ideograph with its variation selector); following manual edits; that undo visits the right passages, that the text follows their records, and that every document's replacements reach the caller; and the grouping, reopening, spot checks and order of questions. Besides examples, random sessions are compared with a plain model after each step, and the Rust caller's tests run 20 MB through the built library.
