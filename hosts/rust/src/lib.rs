//! The host's side of a review. It keeps the documents, and applies what the library issues.
mod replacements;

use replacements::apply;
use std::{error::Error, mem, ops::Range};
use stet_wording::{DecisionId, DocumentId, Entry, Outcome, PassageId, Replacement, Review, Scope};

/// Has `cargo test` run README.md's example.
#[cfg(doctest)]
#[doc = include_str!("../../../README.md")]
struct Readme;

pub type Result<T> = std::result::Result<T, Box<dyn Error>>;

const BYTE_ORDER_MARK: char = '\u{feff}';

pub struct Editor {
    pub review: Review,
    pub documents: Vec<String>,
    decisions: Vec<DecisionId>,
}

impl Editor {
    pub fn new(glossary: &str) -> Result<Editor> {
        let (entries, names) = parse_glossary(glossary)?;
        let review = Review::new(&entries, &names)?;
        Ok(Editor { review, documents: Vec::new(), decisions: Vec::new() })
    }

    /// Takes more lines in the glossary's form. If it fails, nothing is added.
    pub fn add_to_glossary(&mut self, lines: &str) -> Result<()> {
        let (entries, names) = parse_glossary(lines)?;
        if entries.is_empty() && names.is_empty() {
            return Err("there's no term or name to add".into());
        }
        let replacements = self.review.add_to_glossary(&entries, &names)?;
        apply(&mut self.documents, &replacements);
        Ok(())
    }

    pub fn open(&mut self, text: String) -> Result<DocumentId> {
        let id = self.review.add_document(&text)?;
        self.documents.push(text);
        Ok(id)
    }

    pub fn answer(&mut self, passage: PassageId, wording: &str, scope: Scope) -> Result<()> {
        let Outcome { decision, replacements } = self.review.answer(passage, wording, scope)?;
        self.decisions.push(decision);
        apply(&mut self.documents, &replacements);
        Ok(())
    }

    /// Takes back the latest decision, if there is one.
    pub fn undo(&mut self) -> Result<()> {
        if let Some(decision) = self.decisions.pop() {
            let replacements = self.review.undo(decision)?;
            apply(&mut self.documents, &replacements);
        }
        Ok(())
    }

    pub fn type_over(&mut self, document: DocumentId, range: Range<usize>, text: &str) -> Result<()> {
        let old_text = self.documents[document.0 as usize][range.clone()].to_string();
        let change = Replacement { document, start: range.start, old_text, new_text: text.into() };
        self.review.report_edit(&change)?;
        apply(&mut self.documents, &[change]);
        Ok(())
    }
}

/// Each line of a glossary is `term = wording / wording`, or `! protected name`.
fn parse_glossary(glossary: &str) -> Result<(Vec<Entry>, Vec<String>)> {
    let (mut entries, mut names) = (Vec::new(), Vec::new());
    let lines = glossary.lines().map(|line| line.trim_start_matches(BYTE_ORDER_MARK).trim());
    for line in lines.filter(|line| !line.is_empty()) {
        if let Some(name) = line.strip_prefix('!') {
            names.push(name.trim().to_string());
            continue;
        }
        let (term, wordings) = line.split_once('=').ok_or(format!("no = in {line:?}"))?;
        entries.push(Entry { term: term.trim().into(), wordings: split_wordings(wordings) });
    }
    Ok((entries, names))
}

/// A slash separates two wordings, but `\/` stands for a slash in one.
fn split_wordings(list: &str) -> Vec<String> {
    let mut previous = ' ';
    let is_separator = |next| mem::replace(&mut previous, next) != '\\' && next == '/';
    list.split(is_separator).map(|wording| wording.trim().replace(r"\/", "/")).collect()
}
