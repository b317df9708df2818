# promptbook
A Stet package that indexes the cues and dialogue of a theatre prompt book, fast enough to rescan
on every keystroke.
