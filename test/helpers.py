"""What the scripts in this folder share. With no #! line, it isn't run as one of them."""
import signal

MANIFEST_HEADER = "consignment,product,origin,quantity,value,needs_license"
LICENSES_HEADER = "license,products,origins,quantity,expires"
ANSWERS_HEADER = "consignment,answer,delay_ms,note"
DECISIONS_HEADER = "consignment,filing,answer,note"


def write(path, header, rows):
    with open(path, "w") as file:
        print(header, *rows, sep="\n", file=file)


def restore_signals():
    """A program that's started in the background or by nohup inherits these as ignored."""
    for number in [signal.SIGINT, signal.SIGHUP]:
        signal.signal(number, signal.SIG_DFL)
