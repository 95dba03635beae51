use stet_wording::Replacement;

/// Makes a call's replacements, in one pass over each document. They come last first.
pub fn apply(documents: &mut [String], replacements: &[Replacement]) {
    for changes in replacements.chunk_by(|a, b| a.document == b.document) {
        let first = &changes[changes.len() - 1];
        let text = &mut documents[first.document.0 as usize];
        let (mut changed, mut end) = (String::new(), first.start);
        for change in changes.iter().rev() {
            changed += &text[end..change.start];
            changed += &change.new_text;
            end = change.start + change.old_text.len();
            assert_eq!(text[change.start..end], change.old_text);
        }
        text.replace_range(first.start..end, &changed);
    }
}
