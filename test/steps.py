"""What people do on the built server in more than one script."""
import re

from built_server import LOG, PASSWORD, Person, eventually


def mail_lines():
    return "".join(line for line in LOG.read_text().splitlines(keepends=True) if " mail: " in line)


def sign_up(number):
    student = Person()
    account = {"name": str(number), "email": f"s{number}@example.com", "password": PASSWORD}
    student.call("account/join", **account)
    pattern = rf'"{account["email"]}": "Your code to join"\n.* mail: +(\S+)\n'
    mail = eventually(lambda: re.search(pattern, mail_lines()))
    student.call("account/join", **account, code=mail[1])
    return student


def hand_to_new_colleague(admin, class_id, number):
    """Returns the class's new teacher, who has signed up as s{number}@example.com."""
    colleague = sign_up(number)
    account = next(row for row in admin.call("people/list") if row["name"] == str(number))
    admin.call("people/set_role", id=account["id"], role="teacher")
    admin.call("classes/hand_over", class_id=class_id, email=account["email"])
    return colleague


def share(teacher, task_id):
    """Takes a task from the judging to the feedback."""
    teacher.call("writing_tasks/move_to", task_id=task_id, seen="judging", stage="checking")
    teacher.call("writing_tasks/move_to", task_id=task_id, seen="checking", stage="feedback")
