"""Checks the commands' arguments, so that a typo gets one line of error before anything is sent."""
import re


class BadArgument(Exception):
    pass


def parse_number(argument, text, low, high):
    # By itself, int would also take a sign, spaces, underscores and other scripts' digits.
    digits = re.fullmatch("0*([0-9]{1,10})", text)
    if not digits or not low <= int(digits[1]) <= high:
        raise BadArgument(f"the {argument} has to be a number from {low} to {high}, not {text!a}")
    return int(digits[1])


def parse_revision(text):
    return parse_number("revision", text, 0, 0xFFFF_FFFF)


def parse_address(address):
    if ":" not in address:
        raise BadArgument(f"the port is missing from {address!a}, which has to be HOST:PORT")
    host, port = address.rsplit(":", 1)
    try:
        host.encode("idna")  # as a socket will
    except UnicodeError:
        raise BadArgument(f"the host {host!a} isn't a name or an address") from None
    return host, parse_number("port", port, 1, 65_535)
