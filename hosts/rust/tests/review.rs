use editor::{Editor, Result};
use stet_wording::{stet, DocumentId, GlossaryError, PassageId, Review, ReviewError, Scope, Status};

const GLOSSARY: &str = "质量 = 品質 / 質量\n内存 = 記憶體\n! 内存公司";

fn editor_with(text: &str) -> Result<(Editor, DocumentId)> {
    let mut editor = Editor::new(GLOSSARY)?;
    let document = editor.open(text.into())?;
    Ok((editor, document))
}

#[test]
fn an_answer_is_extended_and_undone_around_a_manual_edit() -> Result<()> {
    let (mut editor, document) = editor_with("𠮷内存，内存公司的内存，内存")?;
    let question = editor.review.questions(1)?.remove(0);
    assert_eq!(question.settles, 3);
    editor.answer(question.passage.id, "記憶體", Scope::SimilarPassages)?;
    assert_eq!(editor.documents, ["𠮷記憶體，内存公司的記憶體，記憶體"]);

    let second = editor.review.passages(document)?.remove(1);
    editor.type_over(document, second.start..second.end, "RAM")?;
    editor.undo()?;
    assert_eq!(editor.documents, ["𠮷内存，内存公司的RAM，内存"]);
    assert_eq!(editor.review.text(document)?, editor.documents[0]);
    Ok(())
}

#[test]
fn a_contradiction_reopens_a_group() -> Result<()> {
    let (mut editor, document) = editor_with("的质量好，的质量大，的质量为")?;
    editor.answer(PassageId(0), "品質", Scope::SimilarPassages)?;
    editor.answer(PassageId(1), "質量", Scope::SimilarPassages)?;
    assert_eq!(editor.review.passages(document)?[2].status, Status::Reopened);
    Ok(())
}

#[test]
fn failures_arrive_as_their_own_types_and_leave_the_review_open() -> Result<()> {
    let refused = Review::new(&[], &[String::new()]);
    assert!(matches!(refused, Err(stet::Error::Failed(GlossaryError::NotAPhrase(_)))));

    let (mut editor, _) = editor_with("质量")?;
    let refused = editor.review.answer(PassageId(i64::MIN), "品質", Scope::OnlyHere);
    assert!(matches!(refused, Err(stet::Error::Failed(ReviewError::UnknownPassage))));
    assert_eq!(editor.review.questions(10)?.len(), 1);
    Ok(())
}

#[test]
fn questions_accepts_a_limit_of_up_to_two_to_the_56th() -> Result<()> {
    let (mut editor, _) = editor_with("质量")?;
    assert!(editor.review.questions((1 << 56) + 1).is_err());
    assert_eq!(editor.review.questions(1 << 56)?.len(), 1);
    Ok(())
}

#[test]
fn a_byte_order_mark_does_not_hide_the_first_term() -> Result<()> {
    let mut editor = Editor::new("\u{feff}内存 = 記憶體")?;
    editor.open("内存".into())?;
    assert_eq!(editor.review.questions(10)?.len(), 1);
    Ok(())
}

#[test]
fn a_glossary_means_the_same_however_it_was_saved() -> Result<()> {
    let questions = |glossary: &str| -> Result<_> {
        let mut editor = Editor::new(glossary)?;
        editor.open("质量，内存，内存公司".into())?;
        Ok(editor.review.questions(10)?)
    };
    let expected = questions(GLOSSARY)?;
    assert_eq!(expected.len(), 2);

    // Any line may start a file, since a glossary can be several files that were joined.
    for line in GLOSSARY.lines() {
        for start in ["", " ", "\t", "\u{3000}", "\u{feff}", "\u{feff}\r\n", "\u{feff} "] {
            for end in ["", "\r", " \r", "\n"] {
                let saved = GLOSSARY.replace(line, &format!("{start}{line}{end}"));
                assert_eq!(questions(&saved)?, expected, "{saved:?}");
            }
        }
    }
    Ok(())
}

#[test]
fn any_wording_can_be_written_in_a_glossary() -> Result<()> {
    // These are the characters that the glossary's form uses, and two that it doesn't.
    const PIECES: [&str; 7] = ["/", "\\", "=", "!", "a b", "體", ""];
    for number in 0..PIECES.len().pow(4) - 1 {
        let wording: String =
            (0..4).map(|place| PIECES[number / PIECES.len().pow(place) % PIECES.len()]).collect();
        let written = wording.replace('/', r"\/");
        let mut editor = Editor::new(&format!("I/O = {written} / 甲/{written}乙/丙{written}"))?;
        editor.open("I/O".into())?;
        assert_eq!(
            editor.review.questions(1)?[0].choices,
            [&wording, "甲", &format!("{wording}乙"), &format!("丙{wording}"), "I/O"]
        );
    }
    Ok(())
}
