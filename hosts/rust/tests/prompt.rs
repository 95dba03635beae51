//! Reviews documents at the caller's prompt.
mod caller;

use caller::{new_folder, run_in, Session};
use editor::Result;
use std::time::{Duration, Instant};
use std::{ffi::OsStr, fs};

/// Reviews one document, in a folder with this name. The caller has to succeed.
fn review(name: &str, glossary: &str, document: &str, replies: &[u8]) -> Result<Session> {
    let folder = new_folder(name)?;
    fs::write(folder.join("glossary"), glossary)?;
    fs::write(folder.join("document"), document)?;
    let session = run_in(&folder, &["glossary", "document"].map(OsStr::new), replies)?;
    assert_eq!(session.code, Some(0), "it gave up on {}: {}", replies.escape_ascii(), session.said);
    Ok(session)
}

fn run(name: &str, glossary: &str, document: &str, replies: &[&str]) -> Result<Session> {
    review(name, glossary, document, replies.join("\n").as_bytes())
}

/// Returns the sample manual as it's printed at the end.
fn review_sample(name: &str, replies: &[u8]) -> Result<String> {
    let (glossary, manual) = (include_str!("../sample/glossary.txt"), include_str!("../sample/manual.txt"));
    Ok(review(name, glossary, manual, replies)?.printed)
}

#[test]
fn the_sample_is_reviewed_at_the_prompt() -> Result<()> {
    assert_eq!(
        review_sample("sample", "2\nu\n1\n2\n9\n1\n1\n1\n1\n1\ne 流程\n".as_bytes())?,
        "本軟體由金山软件提供。\n请先安装軟體，再启动应用程式。\n应用程式会检查图像的品質。\n\
         打印的品質取决于纸张。\n扫描的品質越高，档案越大。\n照片的品質可以调整。\n\
         本机的質量为 3 公斤。\n退货须依法律流程办理。\n"
    );
    Ok(())
}

#[test]
fn half_a_character_in_a_reply_does_not_lose_the_answers() -> Result<()> {
    let expected = review_sample("half_a_character", b"1\n2\nq\n")?;
    assert_eq!(review_sample("half_a_character", b"1\ne \xe8\xbb\n2\nq\n")?, expected);
    Ok(())
}

#[test]
fn a_reply_that_is_not_a_command_changes_nothing() -> Result<()> {
    let expected = review_sample("no_command", b"1\n2\nq\n")?;
    for before in [&b""[..], b"0", b"1", b"99999999999999999999", b"e?", b"e \xff", b"u", b"q"] {
        let mut replies = b"1\n".to_vec();
        for byte in (0..=u8::MAX).filter(|&byte| byte != b'\n') {
            replies.extend([before, &[byte], b"?\n"].concat());
        }
        replies.extend(b"2\nq\n");
        assert_eq!(review_sample("no_command", &replies)?, expected);
    }
    Ok(())
}

#[test]
fn every_document_is_printed_when_the_input_ends_and_no_file_changes() -> Result<()> {
    let folder = new_folder("two_documents")?;
    let files = [("glossary", "软件 = 軟體"), ("first", "安装软件。\n"), ("second", "更新软件。\n")];
    for (name, contents) in files {
        fs::write(folder.join(name), contents)?;
    }
    let session = run_in(&folder, &files.map(|(name, _)| OsStr::new(name)), b"1\n")?;
    assert_eq!((session.code, &session.printed[..]), (Some(0), "安装軟體。\n更新軟體。\n"));
    for (name, contents) in files {
        assert_eq!(fs::read_to_string(folder.join(name))?, contents);
    }
    Ok(())
}

#[test]
fn with_no_arguments_it_gives_its_usage() -> Result<()> {
    let session = run_in(&new_folder("usage")?, &[], b"")?;
    assert_eq!((session.code, &session.printed[..]), (Some(1), ""));
    assert_eq!(session.said, "usage: editor GLOSSARY DOCUMENT…\n");
    Ok(())
}

const NO_UNDO: &str = "typing can't be undone here";

#[test]
fn u_after_e_leaves_the_answer_before_it() -> Result<()> {
    let (glossary, document) = ("软件 = 軟體\n内存 = 記憶體", "安装软件，更新软件，检查内存");
    let once = run("u_after_e", glossary, document, &["1", "e 記憶", "u", "q"])?;
    assert_eq!(once.printed, "安装軟體，更新軟體，检查記憶");
    assert!(once.said.contains(NO_UNDO));

    let twice = run("u_after_e", glossary, document, &["1", "e 記憶", "u", "u", "q"])?;
    assert_eq!(twice.printed, "安装软件，更新软件，检查記憶");
    Ok(())
}

/// Works out what should be printed, and how many times `u` should be refused. Each term has one
/// passage, so the question is always on the first that still reads as its term.
fn expected_after(terms: &[&str], replies: &[&str]) -> (String, usize) {
    let (mut words, mut steps, mut refusals) = (terms.to_vec(), Vec::new(), 0);
    for &reply in replies {
        let asked = (0..terms.len()).find(|&at| words[at] == terms[at]);
        match (reply, asked) {
            ("u", _) => match steps.pop() {
                Some((at, "1" | "1!")) => words[at] = terms[at],
                Some(_) => refusals += 1,
                None => {}
            },
            ("9", _) | (_, None) => {}
            (_, Some(at)) => {
                words[at] = reply.strip_prefix("e ").unwrap_or("好");
                steps.push((at, reply));
            }
        }
    }
    (words.join("，"), refusals)
}

#[test]
fn each_u_steps_back_over_one_answer_or_one_e() -> Result<()> {
    // The first `e` types a choice, and the second doesn't. There's no ninth choice.
    const KINDS: [&str; 6] = ["1", "1!", "e 好", "e 壞", "9", "u"];
    for number in 0..KINDS.len().pow(4) {
        let mut replies: Vec<&str> =
            (0..4).map(|place| KINDS[number / KINDS.len().pow(place) % KINDS.len()]).collect();
        replies.push("u");
        let session = run("each_u", "甲 = 好\n乙 = 好\n丙 = 好", "甲，乙，丙", &replies)?;
        assert_eq!(
            (session.printed, session.said.matches(NO_UNDO).count()),
            expected_after(&["甲", "乙", "丙"], &replies),
            "{replies:?}"
        );
    }
    Ok(())
}

#[test]
fn a_wording_can_have_a_slash() -> Result<()> {
    let session = run("slash", r"输入输出 = I\/O / 輸入輸出", "输入输出错误", &["1", "q"])?;
    assert!(session.said.contains("\n  1 I/O\n  2 輸入輸出\n  3 输入输出\n\n"), "{}", session.said);
    assert_eq!(session.printed, "I/O错误");
    Ok(())
}

const NO_TAKING_BACK: &str = "an addition can't be undone";

#[test]
fn u_steps_back_over_each_addition_that_was_accepted() -> Result<()> {
    let (glossary, document) = ("内存 = 記憶體", "检查内存，国内存在，安装软件");
    for (undos, refusals, printed) in [
        (0, 0, "检查記憶體，国内存在，安装軟體"),
        (3, 2, "检查記憶體，国内存在，安装软件"),
        (4, 2, document),
    ] {
        let mut replies = vec!["1", "+ ! 国内", "+ 软件", "+ 软件 = 軟體", "1"];
        replies.extend(vec!["u"; undos]);
        replies.push("q");
        let session = run("additions", glossary, document, &replies)?;
        assert!(session.said.contains("no = in \"软件\""), "{}", session.said);
        assert_eq!(session.said.matches(NO_TAKING_BACK).count(), refusals);
        assert_eq!(session.printed, printed);
    }
    Ok(())
}

#[test]
fn a_bad_addition_is_explained_and_is_not_a_step() -> Result<()> {
    for (reply, reason) in [
        ("+", "no term or name"),
        ("+ \u{feff}", "no term or name"),
        ("+ !", "isn't one or more whole characters"),
        ("+ 软件 =", "isn't one or more whole characters"),
        ("+ ! 記憶", "the name 記憶 is inside"),
    ] {
        let session = run("bad_addition", "内存 = 記憶體", "内存，软件", &["1", reply, "u", "q"])?;
        assert!(session.said.contains(reason), "{}", session.said);
        assert_eq!(session.printed, "内存，软件");
    }
    Ok(())
}

#[test]
fn a_wording_can_be_added_while_its_question_is_waiting() -> Result<()> {
    let session = run("add_wording", "输入输出 = 輸入輸出", "输入输出", &[r"+ 输入输出 = I\/O", "2"])?;
    assert_eq!(session.printed, "I/O");
    Ok(())
}

#[test]
fn a_star_answers_for_everywhere() -> Result<()> {
    let (glossary, document) = ("文件 = 檔案 / 文件", "删除文件，保存文件，打开文件");
    for (replies, helps, printed) in [
        (&["1*", "q"][..], 1, "删除檔案，保存檔案，打开檔案"),
        (&["1*", "u", "q"], 1, document),
        (&["9*", "q"], 2, document),
        (&["1*!", "q"], 2, document),
        (&["1!*", "1**", "*", "q"], 4, document),
    ] {
        let session = run("star", glossary, document, replies)?;
        assert_eq!(session.printed, printed, "{replies:?}");
        assert_eq!(session.said.matches("1* everywhere").count(), helps, "{replies:?}");
    }
    Ok(())
}

#[test]
fn a_longer_wording_on_400_000_lines_takes_seconds_at_most() -> Result<()> {
    let document = "请检查用户的设置是否正确。\n".repeat(400_000);
    let answered = "请检查使用者的设置是否正确。\n".repeat(400_000);
    for (replies, printed) in [(&["1", "q"][..], &answered), (&["1", "u", "q"], &document)] {
        let began = Instant::now();
        assert!(run("longer_wording", "用户 = 使用者", &document, replies)?.printed == *printed);
        assert!(began.elapsed() < Duration::from_secs(10), "{replies:?} took {:?}", began.elapsed());
    }
    Ok(())
}
