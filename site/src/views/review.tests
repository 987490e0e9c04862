import test_tabs
import ../helpers { exported, review_file }

with test_tabs

// This is "Łódź" in Windows-1250.
const lodz: List<u8> = [0xA3, 0xF3, 0x64, 0x9F]

fn polish_file() -> List<u8> { concat(["Name,City\nRen&eacute;e,", lodz, "\n"]) }

test "a healthy Windows-1250 file can be exported as it was written" {
  tab = review_file("list.csv", polish_file())
  expect tab.value("Read as") == "windows_1252"
  tab.type("Read as", "Windows-1250")
  tab.click("Download")
  expect tab.downloads()[0].body == "Name,City\nRen&eacute;e,Łódź\n".bytes
  expect exported(tab) == "Name,City\nRen&eacute;e,Łódź\n"
}
