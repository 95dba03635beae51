//! Runs the caller on files whose names aren't UTF-8, as they can be after unzipping an archive.
#![cfg(unix)]
mod caller;

use caller::{new_folder, run_in, Session};
use editor::Result;
use std::{ffi::OsStr, fs, os::unix::ffi::OsStrExt};

/// 手册.txt, in GBK.
const GBK_NAME: &[u8] = b"\xca\xd6\xb2\xe1.txt";
const GLOSSARY: &[u8] = "文件 = 檔案".as_bytes();
const DOCUMENT: &[u8] = "删除文件。".as_bytes();

/// Takes the name and contents of a glossary and a document, and replies `1`, `q`. A file with no
/// contents is missing.
fn run(folder: &str, files: [(&[u8], Option<&[u8]>); 2]) -> Result<Session> {
    let folder = new_folder(folder)?;
    for (name, contents) in files {
        if let Some(contents) = contents {
            fs::write(folder.join(OsStr::from_bytes(name)), contents)?;
        }
    }
    run_in(&folder, &files.map(|(name, _)| OsStr::from_bytes(name)), b"1\nq\n")
}

#[test]
fn a_document_or_a_glossary_is_read_under_any_name() -> Result<()> {
    for (glossary, document) in [(&b"glossary"[..], GBK_NAME), (GBK_NAME, b"document")] {
        let session = run("any_name", [(glossary, Some(GLOSSARY)), (document, Some(DOCUMENT))])?;
        assert_eq!(session.code, Some(0));
        assert_eq!(session.printed, "删除檔案。");
    }
    Ok(())
}

#[test]
fn a_file_that_cannot_be_read_is_named_with_the_reason() -> Result<()> {
    for (name, shown) in [(GBK_NAME, r"\xca\xd6\xb2\xe1.txt"), ("手册.txt".as_bytes(), "手册.txt")] {
        for (contents, reason) in [(None, "No such file"), (Some(GBK_NAME), "UTF-8")] {
            let bad = (name, contents);
            for files in [[bad, (b"document", Some(DOCUMENT))], [(b"glossary", Some(GLOSSARY)), bad]] {
                let Session { code, said, printed } = run("unreadable", files)?;
                assert_eq!((code, &printed[..]), (Some(1), ""), "{said}");
                assert!(said.starts_with(&format!("{shown}: ")) && said.contains(reason), "{said}");
            }
        }
    }
    Ok(())
}
