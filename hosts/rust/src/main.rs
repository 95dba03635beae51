//! Reviews documents at a prompt, and then prints them. It doesn't change the files.
use editor::{Editor, Result};
use std::io::{self, BufRead};
use std::{env, ffi::OsStr, fs, process::ExitCode};
use stet_wording::{Question, Reason, Scope};

const HELP: &str = "1, 2… choose; 1! only here; 1* everywhere; e TEXT rewrite by hand; \
    + LINE add to the glossary; u undo; q quit";

/// A reply that `u` steps back over.
enum Step {
    Answer,
    Typing,
    Addition,
}

fn main() -> ExitCode {
    match run() {
        Ok(()) => ExitCode::SUCCESS,
        Err(error) => {
            eprintln!("{error}");
            ExitCode::FAILURE
        }
    }
}

fn run() -> Result<()> {
    let arguments: Vec<_> = env::args_os().skip(1).collect();
    let (glossary, paths) = arguments.split_first().ok_or("usage: editor GLOSSARY DOCUMENT…")?;
    let mut editor = Editor::new(&read(glossary)?)?;
    for path in paths {
        editor.open(read(path)?)?;
    }

    eprintln!("{HELP}");
    let mut lines = io::stdin().lock().split(b'\n');
    let mut steps = Vec::new();
    loop {
        // The prompt stays after the last question, so that its answer can be undone too.
        let question = editor.review.questions(1)?.pop();
        match &question {
            Some(question) => show(&editor, question),
            None => eprintln!("\nEverything is settled. + LINE add to the glossary; u undo; q quit"),
        }
        let Some(line) = lines.next().transpose()? else { break };
        let Ok(line) = String::from_utf8(line) else {
            eprintln!("That reply isn't UTF-8. Please type it again.");
            continue;
        };
        match (line.trim(), &question) {
            ("q", _) => break,
            ("u", _) => match steps.pop() {
                Some(Step::Answer) => editor.undo()?,
                Some(Step::Typing) => eprintln!("Nothing changed: typing can't be undone here."),
                Some(Step::Addition) => eprintln!("Nothing changed: an addition can't be undone."),
                None => {}
            },
            (reply, _) if reply == "+" || reply.starts_with("+ ") => {
                match editor.add_to_glossary(reply[1..].trim_start()) {
                    Ok(()) => steps.push(Step::Addition),
                    Err(error) => eprintln!("Nothing was added: {error}"),
                }
            }
            (reply, Some(question)) => steps.extend(respond(&mut editor, question, reply)?),
            (_, None) => {}
        }
    }

    print!("{}", editor.documents.concat());
    Ok(())
}

fn read(path: &OsStr) -> Result<String> {
    fs::read_to_string(path).map_err(|error| match path.to_str() {
        Some(name) => format!("{name}: {error}").into(),
        // Shown as text, many such names would look alike.
        None => format!("{}: {error}", path.as_encoded_bytes().escape_ascii()).into(),
    })
}

fn show(editor: &Editor, question: &Question) {
    let passage = &question.passage;
    let text = &editor.documents[passage.document.0 as usize];
    let before = text[..passage.start].rsplit('\n').next().unwrap_or_default();
    let after = text[passage.end..].lines().next().unwrap_or_default();
    let reason = match question.reason {
        Reason::Open => "Open, settles up to",
        Reason::Reopened => "Reopened, settles up to",
        Reason::SpotCheck => "Spot check, stands for",
    };
    eprintln!("\n{reason} {}: {before}【{}】{after}", question.settles, passage.wording);
    for (at, choice) in question.choices.iter().enumerate() {
        let is_suggested = question.suggestion.as_ref() == Some(choice);
        eprintln!("  {} {choice}{}", at + 1, if is_suggested { " (suggested)" } else { "" });
    }
}

/// Returns `None` if the reply isn't a command.
fn respond(editor: &mut Editor, question: &Question, reply: &str) -> Result<Option<Step>> {
    let passage = &question.passage;
    if let Some(text) = reply.strip_prefix("e ") {
        editor.type_over(passage.document, passage.start..passage.end, text)?;
        return Ok(Some(Step::Typing));
    }

    let (number, scope) = match (reply.strip_suffix('!'), reply.strip_suffix('*')) {
        (Some(number), _) => (number, Scope::OnlyHere),
        (_, Some(number)) => (number, Scope::Everywhere),
        (None, None) => (reply, Scope::SimilarPassages),
    };
    let at = number.parse::<usize>().ok().and_then(|number| number.checked_sub(1));
    let Some(wording) = at.and_then(|at| question.choices.get(at)) else {
        eprintln!("{HELP}");
        return Ok(None);
    };
    editor.answer(passage.id, wording, scope)?;
    Ok(Some(Step::Answer))
}
