"""Builds calls, each as its method, path and body, and the lists in them. Nothing here sends one."""

MOST = 1_000_000_000  # The largest quantity.


def as_lines(quantities):
    return [{"item": item, "quantity": quantity} for item, quantity in quantities.items()]


def includes(villages, item, quantity):
    return [{"village_id": village, "item": item, "included": quantity} for village in villages]


def new_village(name, town):
    return "POST", "/places", {"name": name, "town_id": town}


def move(village, town):
    return "PUT", f"/places/{village}/town", {"town_id": town}


def filing(place, lines, overlaps=(), disaster=1):
    return "POST", "/requests", {"disaster_id": disaster, "place_id": place, "lines": lines, "overlaps": overlaps}


def pledge(request, line, quantity, item=None):
    body = {"request_id": request, "line": line, "quantity": quantity}
    return "POST", "/pledges", body if item is None else {**body, "item": item}


def shipment(pledge_id, quantity):
    return "POST", f"/pledges/{pledge_id}/shipments", {"quantity": quantity}


def delivery(shipment_id, quantity):
    return "PUT", f"/shipments/{shipment_id}/delivery", {"quantity": quantity}


def transfer(sender, destination, item, quantity):
    body = {"from_request_id": sender, "to_request_id": destination, "item": item, "quantity": quantity}
    return "POST", "/transfers", body


def arrival(transfer_id, quantity):
    return "PUT", f"/transfers/{transfer_id}/delivery", {"quantity": quantity}


def cancellation(transfer_id):
    return "POST", f"/transfers/{transfer_id}/cancellation"
