//! A list of replacements should take about as long to apply whatever their lengths. If each moved
//! the rest of its document, a large answer would be quadratic.
use editor::{Editor, Result};
use std::time::{Duration, Instant};
use stet_wording::{PassageId, Scope};

/// Gives every passage this wording, undoes that, and does it again and has an addition take it
/// back. Returns the time of each call that issues replacements.
fn times_for(wording: &str, stop: &str) -> Result<Vec<Duration>> {
    let original = format!("请检查用户的设置是否正确{stop}").repeat(100_000);
    let answered = original.replace("用户", wording);
    let mut editor = Editor::new(&format!("用户 = {wording}"))?;
    editor.open("用户".into())?;
    editor.open(original.clone())?;

    let answer = |editor: &mut Editor| editor.answer(PassageId(0), wording, Scope::SimilarPassages);
    let add_name = |editor: &mut Editor| editor.add_to_glossary("! 查用");
    let calls: [(&dyn Fn(&mut Editor) -> Result<()>, &String); 4] =
        [(&answer, &answered), (&Editor::undo, &original), (&answer, &answered), (&add_name, &original)];
    let mut times = Vec::new();
    for (call, expected) in calls {
        let began = Instant::now();
        call(&mut editor)?;
        times.push(began.elapsed());
        assert!(editor.documents[1] == *expected);
    }
    Ok(times)
}

#[test]
fn a_wording_of_any_length_is_about_as_quick_as_one_of_the_same() -> Result<()> {
    for stop in ["。\n", "。"] {
        let same = times_for("用戶", stop)?;
        for wording in ["人", "user", "使用者", "終端機的使用者"] {
            let times = times_for(wording, stop)?;
            let is_quick = times.iter().zip(&same).all(|(&time, &base)| time < base * 10);
            assert!(is_quick, "{wording} takes {times:?}, and 用戶 takes {same:?}");
        }
    }
    Ok(())
}

#[test]
fn the_readme_gives_hosts_the_function_that_is_timed_here() {
    let (_, function) = include_str!("../src/replacements.rs").split_once("\n\n").unwrap();
    assert!(include_str!("../../../README.md").contains(function));
}
