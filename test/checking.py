"""How every script runs its checks, and reports those that fail."""
import os
import sys

from browser import new_profile, open_browser, serve


def expect(is_true, complaint):
    if not is_true:
        raise AssertionError(complaint)


def serve_the_site():
    return serve(os.environ["SITE"])


def run_checks(checks, given):
    """Calls each check with `given`, even after one has failed, and then ends the script."""
    has_failed = False
    for check in checks:
        try:
            check(given)
        except (AssertionError, RuntimeError) as complaint:
            print(f"FAILED: {check.__name__.replace('_', ' ')}: {complaint}")
            has_failed = True
    sys.exit(1 if has_failed else 0)


def run_checks_in_a_tab(checks):
    with new_profile() as profile, open_browser(serve_the_site(), profile) as tab:
        run_checks(checks, tab)
