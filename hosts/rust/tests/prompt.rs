//! Runs the caller on a glossary and a document of each test's own.
use editor::Result;
use std::process::Command;
use std::{fs, path::Path};

struct Session {
    said: String,
    printed: String,
}

/// `name` is the folder for the test's files, since tests run at the same time.
fn run(name: &str, glossary: &str, document: &str, replies: &[&str]) -> Result<Session> {
    let folder = Path::new(env!("CARGO_TARGET_TMPDIR")).join(name);
    fs::create_dir_all(&folder)?;
    fs::write(folder.join("glossary"), glossary)?;
    fs::write(folder.join("document"), document)?;
    fs::write(folder.join("replies"), replies.join("\n"))?;
    let output = Command::new(env!("CARGO_BIN_EXE_editor"))
        .current_dir(&folder)
        .args(["glossary", "document"])
        .stdin(fs::File::open(folder.join("replies"))?)
        .output()?;
    let said = String::from_utf8(output.stderr)?;
    assert!(output.status.success(), "it gave up on {replies:?}: {said}");
    Ok(Session { said, printed: String::from_utf8(output.stdout)? })
}

const NO_UNDO: &str = "typing can't be undone here";

#[test]
fn u_after_e_leaves_the_answer_before_it() -> Result<()> {
    let (glossary, document) = ("软件 = 軟體\n内存 = 記憶體", "安装软件，更新软件，检查内存");
    let once = run("u_after_e", glossary, document, &["1", "e 記憶", "u", "q"])?;
    assert_eq!(once.printed, "安装軟體，更新軟體，检查記憶");
    assert!(once.said.contains(NO_UNDO));

    let twice = run("u_after_e", glossary, document, &["1", "e 記憶", "u", "u", "q"])?;
    assert_eq!(twice.printed, "安装软件，更新软件，检查記憶");
    Ok(())
}
