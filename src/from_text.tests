// Turns the text of a notebook into what a test needs.
import ./line { Line }
import ./network { Network }
import ./notebook { Notebook }
import ./survey { Survey }

pub fn lines_of(text: Str) -> Frozen<List<Line>> { Notebook.parse(text).lines }

pub fn network_of(text: Str) -> Network { Network.of(lines_of(text)) }

pub fn survey_of(text: Str) -> Survey { Survey.of(lines_of(text)) }

pub fn survey_of_rows(rows: [Text]) -> Survey { survey_of(rows.join("\n")) }
