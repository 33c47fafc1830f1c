# Measure Your Own Illusion

A TCP server that runs museum kiosks through practice, trials and a reveal, to measure how strongly
the Müller-Lyer illusion fools each visitor.
