// Everything that the page keeps between visits.
import json { Json }
import ./day { Day }

pub data Workbook is Json { day: Day }
