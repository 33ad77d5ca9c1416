"""The Python side of old_module.stet."""
import email_styles


def merge(sheet):
    return email_styles.merge(sheet)
