expect has_ending("2026-03-01/LOCK.PDF", ".pdf")
expect has_ending("maps.tar.gz", ".TAR.gz")
expect has_ending("a.*", ".*")
expect not has_ending("a.pdf", ".*")
expect not has_ending("lock.pdf.txt", ".pdf")
expect not has_ending("lockpdf", ".pdf")
expect not has_ending("charts.pdf/key", ".pdf")
expect not has_ending("gz", ".tar.gz")

// Only A to Z match in either case, and a name can have any character where the ending would start.
expect has_ending("a.Pé", ".pé")
expect not has_ending("a.É", ".é")
expect not has_ending("épdf", ".pdf")
