fix,check,model
Tern wireless driver,Wi-Fi,Tern 14
Tern wireless driver,Bluetooth,Tern 14
Wren firmware,TPM,Wren Flip
Wren firmware,Disk encryption,Wren Flip
Wren firmware,Enrollment,Wren Flip
Slate battery,Battery,Slate 11
New battery,Battery,
Enroll again,Enrollment,
Reimage,Disk encryption,
Reimage,Enrollment,
New keyboard,Keyboard,
New wireless card,Wi-Fi,Slate 11
New wireless card,Bluetooth,Slate 11
