// Guides an editor through adapting mainland Chinese wording for Taiwan.
