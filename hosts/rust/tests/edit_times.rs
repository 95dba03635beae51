//! An edit should take about as long in a large review as in a small one. If its time grew with the
//! number of passages or answers, a run of edits would be quadratic.
use editor::{Editor, Result};
use std::time::{Duration, Instant};
use stet_wording::{DocumentId, PassageId, Scope, Status};

const GLOSSARY: &str = "质量 = 品質 / 質量\n质量块 = 質量塊\n! 質量局";
const LINE: &str = "的质量好\n";
const LINES_PER_DOCUMENT: usize = 100;

/// Changes `old_text` to `new_text` on every line, as an editor's Replace All does. Returns the
/// median time of an edit, which a busy machine hardly affects.
fn replace_all(editor: &mut Editor, old_text: &str, new_text: &str) -> Result<Duration> {
    let mut times = Vec::new();
    for at in 0..editor.documents.len() {
        let starts: Vec<usize> = editor.documents[at].rmatch_indices(old_text).map(|m| m.0).collect();
        assert_eq!(starts.len(), LINES_PER_DOCUMENT);
        for start in starts {
            let began = Instant::now();
            editor.type_over(DocumentId(at as i64), start..start + old_text.len(), new_text)?;
            times.push(began.elapsed());
        }
    }
    times.sort();
    Ok(times[times.len() / 2])
}

/// Makes each change in turn in a review of that many documents, and returns their times.
fn times_in(documents: usize, changes: &[(&str, &str)]) -> Result<Vec<Duration>> {
    let mut editor = Editor::new(GLOSSARY)?;
    for _ in 0..documents {
        editor.open(LINE.repeat(LINES_PER_DOCUMENT))?;
    }
    let question = editor.review.questions(1)?.remove(0);
    editor.answer(question.passage.id, "品質", Scope::SimilarPassages)?;
    changes.iter().map(|(old_text, new_text)| replace_all(&mut editor, old_text, new_text)).collect()
}

fn assert_size_does_not_matter(changes: &[(&str, &str)]) -> Result<()> {
    let (small, large) = (times_in(1, changes)?, times_in(200, changes)?);
    let slower: Vec<_> = (0..changes.len())
        .filter(|&at| large[at] > small[at] * 10)
        .map(|at| (changes[at], small[at], large[at]))
        .collect();
    assert!(slower.is_empty(), "these take far longer in a large review: {slower:?}");
    Ok(())
}

#[test]
fn correcting_every_passage_is_not_quadratic() -> Result<()> {
    assert_size_does_not_matter(&[("品質", "質量")])
}

#[test]
fn no_kind_of_edit_is_slower_in_a_large_review() -> Result<()> {
    assert_size_does_not_matter(&[
        ("好", "大"),       // Regroups a guess.
        ("品質", "質量"),   // Answers it.
        ("的", "其"),       // Regroups the answer.
        ("質量", "质量"),   // Changes the answer.
        ("大", "块"),       // Lengthens its term.
        ("块", "小"),       // Rewrites an open passage, and leaves a new one.
        ("质量", "質量"),   // Answers that.
        ("小", "局"),       // Puts it in a name.
        ("局", "质量"),     // Types a term.
        ("质量\n", ""),     // Deletes it, and joins two lines.
    ])
}

#[test]
fn replace_all_takes_seconds_at_most_in_a_document_with_no_line_breaks() -> Result<()> {
    const COPIES: usize = 20_000;
    for is_last_first in [true, false] {
        let mut editor = Editor::new("质量 = 品質 / 質量")?;
        let document = editor.open("请检查图像的质量是否合格。".repeat(COPIES))?;
        let began = Instant::now();
        editor.answer(PassageId(0), "品質", Scope::Everywhere)?;
        let mut passages = editor.review.passages(document)?;
        if is_last_first {
            passages.reverse();
        }
        for passage in passages {
            editor.type_over(document, passage.start..passage.end, "質量")?;
            assert!(began.elapsed() < Duration::from_secs(10), "it only got to {:?}", passage.id);
        }

        assert!(editor.review.text(document)? == "请检查图像的質量是否合格。".repeat(COPIES));
        let passages = editor.review.passages(document)?;
        assert_eq!(passages.iter().filter(|each| each.status == Status::ByHand).count(), COPIES);
        assert!(editor.review.questions(1)?.is_empty());
    }
    Ok(())
}
