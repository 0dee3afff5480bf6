"""What the data_… scripts use to open the folders that earlier builds saved."""
import shutil
from pathlib import Path

from built_server import serving

# Ann, Bo and Cy wrote for each task that was left at a stage, and judged once it was closed.
UNJUDGED = [("Ann", None, 0, 0), ("Bo", None, 0, 0), ("Cy", None, 0, 0)]
JUDGED = [("Bo", 1, 2, 2), ("Cy", 2, 1, 2), ("Ann", 3, 0, 2)]


def serving_copy_of(folder):
    shutil.copytree(Path(__file__).parent / folder, "data")
    return serving()


def state_of(task, teacher, ann):
    """Returns the stage, the order, whose pieces are withheld, each struck verdict's judge, and Ann's feedback."""
    standings = teacher.call("results/order", task_id=task["id"])
    order = [(row["writer"], row.get("place"), row["wins"], row["comparisons"]) for row in standings]
    withheld = [row["writer"] for row in standings if row["is_withheld"]]
    struck = [row["judge"] for row in teacher.call("results/verdicts", task_id=task["id"]) if row["is_struck"]]
    return task["stage"], order, withheld, struck, ann.call("writing/feedback", task_id=task["id"])


def states_by_title(tasks, teacher, ann):
    return {task["brief"]["title"]: state_of(task, teacher, ann) for task in tasks}
