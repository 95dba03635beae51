//! Runs the built caller.
use editor::Result;
use std::ffi::OsStr;
use std::path::{Path, PathBuf};
use std::{fs, process::Command};

pub struct Session {
    pub code: Option<i32>,
    /// Its standard error, which has the prompts.
    pub said: String,
    pub printed: String,
}

/// Makes an empty folder for one test's files, since tests run at the same time.
pub fn new_folder(name: &str) -> Result<PathBuf> {
    let folder = Path::new(env!("CARGO_TARGET_TMPDIR")).join(name);
    if folder.exists() {
        fs::remove_dir_all(&folder)?;
    }
    fs::create_dir_all(&folder)?;
    Ok(folder)
}

/// Runs it in that folder. Its input ends after the replies.
pub fn run_in(folder: &Path, arguments: &[&OsStr], replies: &[u8]) -> Result<Session> {
    fs::write(folder.join("replies"), replies)?;
    let output = Command::new(env!("CARGO_BIN_EXE_editor"))
        .current_dir(folder)
        .args(arguments)
        .stdin(fs::File::open(folder.join("replies"))?)
        .output()?;
    let (said, printed) = (String::from_utf8(output.stderr)?, String::from_utf8(output.stdout)?);
    Ok(Session { code: output.status.code(), said, printed })
}
