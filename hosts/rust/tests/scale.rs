//! Reviews large made-up manuals. To see the times, run these with `-- --nocapture`.
use editor::{Editor, Result};
use std::time::Instant;
use stet_wording::{DocumentId, Scope};

fn han(at: u32) -> char {
    char::from_u32(0x4e00 + at).unwrap()
}

fn term(at: u32) -> String {
    format!("{}{}", han(5000 + at), han(10_000 + at))
}

/// Returns a number below `limit`. Small ones are much the commonest, as words are.
fn skewed(state: &mut u64, limit: u32) -> u32 {
    *state = state.wrapping_mul(6364136223846793005).wrapping_add(1442695040888963407);
    f64::from(limit).powf((*state >> 11) as f64 / (1u64 << 53) as f64) as u32 - 1
}

fn manual(state: &mut u64, bytes: usize, terms: u32, stop: &str) -> String {
    let mut text = String::new();
    while text.len() < bytes {
        for _ in 0..3 {
            text += &term(skewed(state, terms));
            text.extend((0..12).map(|_| han(skewed(state, 3000))));
        }
        text += stop;
    }
    text
}

fn timed<T>(what: &str, times: u32, mut work: impl FnMut() -> Result<T>) -> Result<()> {
    let start = Instant::now();
    for _ in 0..times {
        work()?;
    }
    println!("{what}: {:.1?}", start.elapsed() / times);
    Ok(())
}

fn glossary(terms: u32) -> String {
    (0..terms).map(|at| format!("{} = 甲乙丙 / 丁\n! {}{}\n", term(at), han(7), term(at))).collect()
}

/// Some manuals, each of `bytes` bytes, whose sentences end with `stop`.
struct Manuals {
    count: u32,
    bytes: usize,
    terms: u32,
    stop: &'static str,
}

const TWENTY: Manuals = Manuals { count: 20, bytes: 1 << 20, terms: 2000, stop: "。\n" };
const SINGLE_LINE: Manuals = Manuals { count: 1, bytes: 2 << 20, terms: 1, stop: "。" };

fn open(Manuals { count, bytes, terms, stop }: Manuals) -> Result<Editor> {
    let mut editor = Editor::new(&glossary(terms))?;
    let mut state = 1;
    timed("add a manual", count, || editor.open(manual(&mut state, bytes, terms, stop)))?;
    Ok(editor)
}

fn review(manuals: Manuals) -> Result<()> {
    let mut editor = open(manuals)?;
    let originals = editor.documents.clone();
    timed("list its passages", 1, || Ok(editor.review.passages(DocumentId(0))?))?;
    timed("list all the questions", 1, || Ok(editor.review.questions(1 << 40)?))?;

    const ANSWERS: u32 = 20;
    let mut state = 1;
    timed("ask and answer", ANSWERS, || {
        let question = editor.review.questions(1)?.remove(0);
        let wording = &question.choices[skewed(&mut state, 3) as usize];
        editor.answer(question.passage.id, wording, Scope::SimilarPassages)
    })?;
    assert!(editor.documents != originals);

    timed("type a character and delete it", 10, || {
        editor.type_over(DocumentId(0), 0..0, "。")?;
        editor.type_over(DocumentId(0), 0.."。".len(), "")
    })?;
    timed("undo", ANSWERS, || editor.undo())?;
    assert!(editor.documents == originals);
    assert!(editor.review.text(DocumentId(0))? == originals[0]);

    timed("delete a manual's text", 1, || editor.type_over(DocumentId(0), 0..originals[0].len(), ""))?;
    timed("paste it back", 1, || editor.type_over(DocumentId(0), 0..0, &originals[0]))
}

#[test]
fn twenty_manuals_of_a_megabyte() -> Result<()> {
    review(TWENTY)
}

#[test]
fn one_term_all_over_a_single_line() -> Result<()> {
    review(SINGLE_LINE)
}

/// Adds to the glossary after some answers. The first terms and characters are the commonest.
fn add_in_mid_review(manuals: Manuals) -> Result<()> {
    let terms = manuals.terms;
    let mut editor = open(manuals)?;
    let originals = editor.documents.clone();
    const ANSWERS: u32 = 20;
    for _ in 0..ANSWERS {
        let question = editor.review.questions(1)?.remove(0);
        editor.answer(question.passage.id, &question.choices[0], Scope::SimilarPassages)?;
    }

    let answered = editor.documents.clone();
    for (what, lines) in [
        ("a rare term", format!("{}{} = 戊", han(100), han(200))),
        ("a wording for the commonest term", format!("{} = 戊", term(0))),
        ("a name that takes back guesses", format!("! {}{}", han(0), term(0))),
        ("a longer term that takes back guesses", format!("{}{} = 戊", term(0), han(0))),
        ("a term that's on nearly every line", format!("{} = 戊", han(1))),
        ("the first glossary again", glossary(terms)),
    ] {
        timed(&format!("add {what}"), 1, || editor.add_to_glossary(&lines))?;
        timed("  and ask", 1, || Ok(editor.review.questions(1)?))?;
    }
    assert!(editor.documents != answered);

    timed("undo", ANSWERS, || editor.undo())?;
    assert!(editor.documents == originals);
    assert!(editor.review.text(DocumentId(0))? == originals[0]);
    Ok(())
}

#[test]
fn additions_to_twenty_manuals_of_a_megabyte() -> Result<()> {
    add_in_mid_review(TWENTY)
}

#[test]
fn additions_to_a_single_line() -> Result<()> {
    add_in_mid_review(SINGLE_LINE)
}

/// The first question is on the commonest term, and each answer settles all of its term.
fn answer_everywhere(manuals: Manuals) -> Result<()> {
    let mut editor = open(manuals)?;
    let originals = editor.documents.clone();
    let asked = editor.review.questions(1)?.remove(0).passage;
    timed("answer for everywhere", 1, || editor.answer(asked.id, "甲乙丙", Scope::Everywhere))?;
    timed("  and ask", 1, || Ok(editor.review.questions(1)?))?;
    assert!(editor.review.questions(1 << 40)?.iter().all(|next| next.passage.term != asked.term));
    for at in 0..originals.len() {
        let passages = editor.review.passages(DocumentId(at as i64))?;
        assert!(passages.iter().all(|each| (each.wording == "甲乙丙") == (each.term == asked.term)));
    }

    timed("undo", 1, || editor.undo())?;
    assert!(editor.documents == originals);
    Ok(())
}

#[test]
fn an_answer_for_everywhere_in_twenty_manuals_of_a_megabyte() -> Result<()> {
    answer_everywhere(TWENTY)
}

#[test]
fn an_answer_for_everywhere_in_a_single_line() -> Result<()> {
    answer_everywhere(SINGLE_LINE)
}
