// A recovery's call sheet, as the server sends it to the page.
import ./cutoffs { Deadline }
import ./recovery { Details }
import ./skipper { Skipper }

pub data Sheet { key id: Text, details: Details, deadline: Deadline, skippers: List<Skipper> }
