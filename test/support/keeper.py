"""Plays the game in a tab, which has the functions of sight.js."""
import json
import pathlib

SIGHT = (pathlib.Path(__file__).parent / "sight.js").read_text()


class Keeper:
    def __init__(self, tab, width, media={}):
        self.tab, self.width = tab, width
        media = {"prefers-reduced-motion": "reduce", **media}
        tab.call("Emulation.setEmulatedMedia", features=[{"name": k, "value": v} for k, v in media.items()])
        tab.visit()
        tab.wait_until("document.activeElement?.matches('h1')")
        tab.run(SIGHT)
        self.resize(900)

    def find(self, label):
        found = f"shown('button, input').find(it => (it.ariaLabel ?? (it.labels[0] ?? it).textContent).trim() == {json.dumps(label)})"
        self.tab.wait_until(found)
        return found

    def press(self, *labels):
        for label in labels:
            self.tab.run(f"{self.find(label)}.click(); settle()")

    def type(self, label, text):
        self.tab.run(f"""{{
            const field = {self.find(label)};
            field.value = {json.dumps(text)};
            field.dispatchEvent(new Event("input", {{ bubbles: true }}));
            settle();
        }}""")

    def choose(self, card):
        self.tab.run(f"shown('.choose')[{card}]?.click(); settle()")

    def go_on(self):
        self.tab.run("shown('.onward button')[0].click(); settle()")

    def resize(self, height):
        self.tab.call("Emulation.setDeviceMetricsOverride", width=self.width, height=height, deviceScaleFactor=1, mobile=False)
        self.tab.run("settle()")
