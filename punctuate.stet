// Turns a manuscript's plain quotes, hyphens and dots into book punctuation as it streams through.
