name,plan,spend,renewed,trial
Ada,pro,$40,yes,no
Bo,basic,$10,yes,no
Cy,pro,$90,no,no
Di,basic,$20,yes,no
Ed,basic,$30,no,no
Fay,pro,$120,no,no
Gil,basic,$40,no,no
Hal,basic,$50,yes,no
Ivy,pro,$45,yes,no
Jo,basic,$60,no,
Kit,pro,$0,no,yes
Lu,basic,,yes,no
Mo,pro,$60,,no
Ned,pro,$0,yes,yes
