//! An edit should take about as long in a large review as in a small one, and in one long line as in
//! many short ones. If its time grew with either, a run of edits would be quadratic.
use editor::{Editor, Result};
use std::time::{Duration, Instant};
use stet_wording::{DocumentId, PassageId, Scope, Status};

const GLOSSARY: &str = "质量 = 品質 / 質量 / 总质量\n质量块 = 質量塊\n! 質量局";

/// Each document is `的质量好` and then `stop`, over and over.
#[derive(Clone, Copy, Debug)]
struct Layout {
    documents: usize,
    copies: usize,
    stop: &'static str,
    is_last_first: bool,
}

/// Changes every `old_text` to `new_text`, as an editor's Replace All does. Returns the median time
/// of an edit, which a busy machine hardly affects.
fn replace_all(editor: &mut Editor, layout: Layout, old_text: &str, new_text: &str) -> Result<Duration> {
    let mut times = Vec::new();
    for at in 0..editor.documents.len() {
        let found = editor.documents[at].match_indices(old_text).map(|found| found.0);
        let starts: Vec<usize> = if layout.is_last_first {
            found.collect::<Vec<_>>().into_iter().rev().collect()
        } else {
            found.enumerate().map(|(done, start)| start + done * new_text.len() - done * old_text.len()).collect()
        };
        assert_eq!(starts.len(), layout.copies);
        for start in starts {
            let began = Instant::now();
            editor.type_over(DocumentId(at as i64), start..start + old_text.len(), new_text)?;
            times.push(began.elapsed());
        }
    }
    times.sort();
    Ok(times[times.len() / 2])
}

/// Makes each change in turn, and returns their times. A line break in a change stands for `stop`.
fn times_in(layout: Layout, changes: &[(&str, &str)]) -> Result<Vec<Duration>> {
    let mut editor = Editor::new(GLOSSARY)?;
    for _ in 0..layout.documents {
        editor.open(format!("的质量好{}", layout.stop).repeat(layout.copies))?;
    }
    editor.answer(PassageId(0), "品質", Scope::SimilarPassages)?;
    changes
        .iter()
        .map(|(old_text, new_text)| replace_all(&mut editor, layout, &old_text.replace('\n', layout.stop), new_text))
        .collect()
}

fn assert_about_as_quick(base: Layout, other: Layout, changes: &[(&str, &str)]) -> Result<()> {
    let (base_times, times) = (times_in(base, changes)?, times_in(other, changes)?);
    let slower: Vec<_> = (0..changes.len())
        .filter(|&at| times[at] > base_times[at] * 10)
        .map(|at| (changes[at], base_times[at], times[at]))
        .collect();
    assert!(slower.is_empty(), "these take far longer in {other:?}: {slower:?}");
    Ok(())
}

const SMALL: Layout = Layout { documents: 1, copies: 100, stop: "\n", is_last_first: true };
const LARGE: Layout = Layout { documents: 200, ..SMALL };

const EVERY_KIND: [(&str, &str); 12] = [
    ("好", "大"),     // Regroups a guess.
    ("品質", "質量"), // Answers it.
    ("的", "其"),     // Regroups the answer.
    ("質量", "质量"), // Changes the answer.
    ("大", "块"),     // Lengthens its term.
    ("块", "小"),     // Rewrites an open passage, and leaves a new one.
    ("其", "总"),     // Puts that inside its own wording.
    ("总", "其"),     // Uncovers it.
    ("质量", "質量"), // Answers it.
    ("小", "局"),     // Puts it in a name.
    ("局", "质量"),   // Types a term.
    ("质量\n", ""),   // Deletes it, and joins two lines.
];

#[test]
fn no_kind_of_edit_is_slower_in_a_large_review() -> Result<()> {
    assert_about_as_quick(SMALL, LARGE, &EVERY_KIND)
}

#[test]
fn no_kind_of_edit_is_slower_in_one_long_line() -> Result<()> {
    for stop in ["。", "</p><p>", " ", ""] {
        for is_last_first in [true, false] {
            let lines = Layout { copies: 2000, is_last_first, ..SMALL };
            assert_about_as_quick(lines, Layout { stop, ..lines }, &EVERY_KIND)?;
        }
    }
    Ok(())
}

#[test]
fn replace_all_takes_seconds_at_most_in_a_document_with_no_line_breaks() -> Result<()> {
    const COPIES: usize = 20_000;
    for is_last_first in [true, false] {
        let mut editor = Editor::new("质量 = 品質 / 質量")?;
        let document = editor.open("请检查图像的质量是否合格。".repeat(COPIES))?;
        let began = Instant::now();
        editor.answer(PassageId(0), "品質", Scope::Everywhere)?;
        let mut passages = editor.review.passages(document)?;
        if is_last_first {
            passages.reverse();
        }
        for passage in passages {
            editor.type_over(document, passage.start..passage.end, "質量")?;
            assert!(began.elapsed() < Duration::from_secs(10), "it only got to {:?}", passage.id);
        }

        assert!(editor.review.text(document)? == "请检查图像的質量是否合格。".repeat(COPIES));
        let passages = editor.review.passages(document)?;
        assert_eq!(passages.iter().filter(|each| each.status == Status::ByHand).count(), COPIES);
        assert!(editor.review.questions(1)?.is_empty());
    }
    Ok(())
}
