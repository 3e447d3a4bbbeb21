// How many dialogs are open just now. A press has to know, since one may open or close under it.
pub fn open_count() -> Int { Window.find("dialog[open]", "open").size }
