"""Steps that the scripts share. Each sends its calls as the agency, and those have to succeed."""
from . import routes
from .servers import call


def add_request(place, lines, overlaps=(), disaster=1):
    return call(*routes.filing(place, lines, overlaps, disaster))["id"]


def donate(request, line, quantity, item=None):
    """Pledges the goods, ships them and confirms them. Returns the shipment."""
    pledge = call(*routes.pledge(request, line, quantity, item))["id"]
    shipment = call(*routes.shipment(pledge, quantity))["id"]
    call(*routes.delivery(shipment, quantity))
    return shipment


def pages(disaster):
    """Yields each page's towns."""
    after = ""
    while after is not None:
        page = call("GET", f"/disasters/{disaster}/advisory?after={after}")
        yield page["towns"]
        after = page.get("next")


def published(disaster):
    return [town for page in pages(disaster) for town in page]


def rows_in(town):
    return sum(len(place["needs"]) for place in town["places"])


def totals(disaster, column="need"):
    return {total["item"]: total[column] for total in call("GET", f"/disasters/{disaster}/totals")["totals"]}
