# Carousel press scheduler
A controller for a rotating garment press. So far it reads and checks the file that describes a
press, such as demo/press.json.
