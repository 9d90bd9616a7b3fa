"""Steps through the game that the scripts share."""


def start(tab, address, title):
    tab.call("Page.navigate", url=address)
    button = f'[aria-label="Play the {title}"]'
    tab.play_until(lambda: tab.has(button))
    tab.ask(button, "click()")
    tab.play_until(lambda: tab.has(".stage"))


def tear_the_costume(tab):
    """The quickest way to the replay is to pull until the costume splits."""
    tab.key_down("ArrowLeft", "ArrowLeft")
    tab.play_until(lambda: tab.has(".notepad"))
    tab.key_up("ArrowLeft", "ArrowLeft")
